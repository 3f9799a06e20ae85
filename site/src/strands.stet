// Links as they're shown, which grow and shrink so that none blinks in or out. The lanes on the
// floor and the ties in the halos are both made of these, though they follow different links.
import ./rules/office { Link, kind_count }

// How many times a round a strand could grow from end to end.
const growth: F32 = 3.5

// `drawn` runs from 0.0 to 1.0 as the link appears.
pub data Strand { link: Link, drawn: F32 = 0 }

// There's a strand from every queue to every desk, including its own.
pub const count = kind_count * kind_count

pub const undrawn = List.filled_by(count, at => Strand {
  link: Link { kind: at / kind_count, desk: at % kind_count },
})

// Where a link's strand is in that list.
pub fn index_of(link: Link) -> Int { link.kind * kind_count + link.desk }

pub fn Strand.step(edit self, rounds: F32, is_wanted: Bool) {
  @drawn = (@drawn + rounds * if is_wanted { growth } else { -growth }).clamp(0, 1)
}
