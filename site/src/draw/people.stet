// The little people, each cut from one quad.
import shading { Quad, Rgb, Rgba, Vec2, black, gray, random, smoothstep, srgb, transparent, vec2 }
import ../crowd { Crowd, Figure, desk_time, sulk_time, walk_time }
import ../departments
import ./paint { cover, falloff, over, to_rounded_box, to_segment }

const skins = [srgb(0xffe0c4), srgb(0xf2c29b), srgb(0xd9a074), srgb(0xb07848), srgb(0x8a5a3a)]
const hairs = [srgb(0x2b2030), srgb(0x5a3826), srgb(0x3a2a22), srgb(0xc99a4a), srgb(0xb8bcc8)]
const ink = srgb(0x0b0d1a)

// `at` is the middle of the body. `stride` swings the legs, and `nod` lowers the head.
pub data Person {
  at: Vec2,
  coat: Rgb,
  skin: Rgb,
  hair: Rgb,
  size: F32,
  stride: F32 = 0,
  nod: F32 = 0,
  opacity: F32 = 1,
}

// The same seed always gives the same face and height.
pub fn Person.new(seed: Int, at: Vec2, coat: Rgb) -> Person {
  Person {
    at,
    coat,
    skin: skins[(random(seed *% 3) * 5).to_int_clamped(0, 4)],
    hair: hairs[(random(seed *% 3 +% 1) * 5).to_int_clamped(0, 4)],
    size: 0.92 + random(seed *% 3 +% 2) * 0.18,
  }
}

pub fn callers(crowd: Crowd) -> List<Person> {
  var people = List<Person>()
  for queue in crowd.queues {
    for queuer in queue { people.push(dressed(queuer.figure)) }
  }

  for visitor in crowd.visitors {
    // Someone who has been served gives a little jump, and vanishes.
    done = smoothstep(-0.14, 0.04, visitor.time - walk_time - desk_time)
    person = dressed(visitor.figure)
    if done < 1 {
      people.push(Person {
        ..person,
        at: person.at - vec2(0, done * 2),
        size: person.size * (1 - done * done * 0.9),
      })
    }
  }

  for figure in crowd.turned_away {
    (person, gloom) = (dressed(figure), smoothstep(0.3, 0.6, figure.age))
    opacity = person.opacity * smoothstep(sulk_time, sulk_time - 0.5, figure.age)
    people.push(Person { ..person, coat: person.coat.mix(gray(0.16), gloom), nod: gloom, opacity })
  }

  people
}

fn dressed(figure: Figure) -> Person {
  person = Person(figure.number *% 8 +% figure.kind, figure.at, departments.color(figure.kind))
  Person { ..person, stride: figure.stride, opacity: smoothstep(0, 0.12, figure.age) }
}

pub fn Person.quad(self) -> Quad {
  Quad {
    center: @at - vec2(0, 0.3) * @size,
    across: vec2(2.3, 0) * @size,
    down: vec2(0, 3.3) * @size,
  }
}

pub fn Person.color_at(self, point: Vec2, hall_pixel: F32) -> Rgba {
  (local, pixel) = ((point - @at) / @size, hall_pixel / @size)
  swing = (@stride * 1.3).sin()
  shadow =
    over(transparent, black, falloff(((local - vec2(0, 1.9)) * vec2(1, 2)).length(), 1.3) * 0.55)
  legs = min(
    to_segment(local, vec2(-0.5, 1), vec2(-0.5, 1.7 + swing * 0.3)),
    to_segment(local, vec2(0.5, 1), vec2(0.5, 1.7 - swing * 0.3)),
  ) - 0.36

  // The whole body rocks and bobs with each step.
  upper = local + vec2(swing * 0.08 * local.y, swing.abs() * 0.2)
  body = to_rounded_box(upper - vec2(0, 0.3), vec2(1.2 + upper.y * 0.14, 1.2), 0.75)
  coat = @coat * (0.92 - upper.x * 0.12 - upper.y * 0.14)
  clothed = outlined(over(shadow, @coat * 0.3, cover(legs, pixel)), coat, body, pixel)
  @with_head(clothed, upper - vec2(@nod * 0.25, @nod * 0.55 - 1.55), pixel) * @opacity
}

fn Person.with_head(self, below: Rgba, local: Vec2, pixel: F32) -> Rgba {
  fringe = cover(0.95 - (local - vec2(0.1, 0.55 + @nod * 0.45)).length(), pixel)
  eyes = cover(vec2(local.x.abs() - 0.34, local.y - 0.15 - @nod * 0.3).length() - 0.12, pixel)
  outlined(below, @skin.mix(@hair, fringe).mix(ink, eyes * 0.7), local.length() - 0.92, pixel)
}

// A dark edge keeps people apart in a packed queue.
fn outlined(below: Rgba, color: Rgb, shape: F32, pixel: F32) -> Rgba {
  over(over(below, ink, cover(shape - 0.2, pixel) * 0.85), color, cover(shape, pixel))
}
