// What each kind of caller has come about, and the color that they wear.
import shading { Rgb, srgb }
import ./rules/office { Kind }

// Neighbors have colors that are far apart, so that a caller stands out at the next desk.
pub table Department | title: Str   | hex: u32 {
  passports          | "Passports"  | 0x4db8ff
  parking            | "Parking"    | 0xffd23d
  weddings           | "Weddings"   | 0xff82d2
  gardens            | "Gardens"    | 0x9be04a
  taxes              | "Taxes"      | 0xa58bff
  pets               | "Pets"       | 0xff9440
  housing            | "Housing"    | 0x2fe0c0
  complaints         | "Complaints" | 0xff5a66
}

const colors = Department.all.map(department => srgb(department.hex))

pub fn of(kind: Kind) -> Department { Department.all[kind] }

pub fn title(kind: Kind) -> Str { of(kind).title }

pub fn color(kind: Kind) -> Rgb { colors[kind] }
