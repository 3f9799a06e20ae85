// What each kind of caller has come about, and the color that they wear.
import icons
import shading { Rgb, srgb }
import ./rules/office { Kind }

// Neighbors have colors that are far apart, so that a caller stands out at the next desk.
pub table Department | title: Str   | css: Literal | icon: icons.Drawing {
  passports          | "Passports"  | "#4db8ff"    | icons.plane
  parking            | "Parking"    | "#ffd23d"    | icons.car
  weddings           | "Weddings"   | "#ff82d2"    | icons.heart
  gardens            | "Gardens"    | "#9be04a"    | icons.sprout
  taxes              | "Taxes"      | "#a58bff"    | icons.coins
  pets               | "Pets"       | "#ff9440"    | icons.paw_print
  housing            | "Housing"    | "#2fe0c0"    | icons.house
  complaints         | "Complaints" | "#ff5a66"    | icons.megaphone
}

pub fn Department.hex(self) -> u32 {
  u32("{@css}"[1..].parse_digits(16) else panic("a color isn't in hex"))
}

const colors = Department.all.map(department => srgb(department.hex()))

pub fn of(kind: Kind) -> Department { Department.all[kind] }

pub fn title(kind: Kind) -> Str { of(kind).title }

pub fn color(kind: Kind) -> Rgb { colors[kind] }
