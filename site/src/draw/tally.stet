// The dial in the middle of the hall. Its hand goes round once in each round.
import math { tau }
import shading { Rgba, Vec2, black, fract, rgb, transparent }
import ../layout { tally_ring }
import ./floor { brass }
import ./paint { cover, falloff, light, over, spare_time, stroke }

const face = rgb(0.006, 0.008, 0.02)

pub fn color_at(point: Vec2, phase: F32, pixel: F32) -> Rgba {
  outside = point.length() - tally_ring
  dial =
    over(over(transparent, black, falloff(max(outside, 0), 2) * 0.5), face, cover(outside, pixel))
  behind_hand = fract(phase - point.x.atan2(-point.y) / F32(tau))
  sweep = stroke(outside + 1.6, 0.6, pixel) * (0.02 + (1 - behind_hand).powi(5))
  over(dial, brass, stroke(outside, 0.35, pixel)) + light(spare_time * sweep)
}
