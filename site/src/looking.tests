// Helpers for the tests that open the page and look at its picture.
import shading { Vec2, vec2 }
import test_tabs { BoundingBox, BrowserTab, TestColor, becomes_true, css, open_blank_tab, wait }
import ./departments
import ./layout { Layout }
import ./paths
import ./rules/office { Kind, Link }

// The hall as it's fitted to the canvas in a test's window.
pub const fitted = Layout(760, 640)

// A small phone and a large one, upright and on their sides.
pub const phone_sizes: List<(Int, Int)> = [(320, 640), (390, 800), (640, 320), (800, 360)]

pub const deputy_switch = "Let the deputy draw links"

pub fn open_hall() -> BrowserTab {
  tab = open_blank_tab()
  tab.add_gpu()
  tab.add_touch_screen()
  tab.set_reduced_motion(true)
  tab.resize(1080, 640)
  tab.set_frame_rate(10)
  tab.set_gpu_drawing(false)
  tab.visit("/")
  wait(200ms)
  tab
}

// Drawing is slow in a test, so it's only turned on for the frames that are looked at.
pub fn look(tab: BrowserTab) {
  tab.set_gpu_drawing(true)
  wait(200ms)
}

// Lets this much of the hall's time go by in a few small frames, since painting is slow in a test.
pub fn skip(tab: BrowserTab, time: Duration) {
  tab.click("Fast")
  tab.set_frame_rate(4)
  tab.resize(100, 100)
  wait(time / 4)
  tab.resize(1080, 640)
  tab.set_frame_rate(10)
  tab.click("Play")
  wait(300ms)
}

pub fn is_in_round(tab: BrowserTab, round: Int) -> Bool {
  tab.texts(css("h2")).any(text => text.starts_with("Round {round} "))
}

// Runs these tabs' halls in step at this pace, and pauses them all just after this round is called.
pub fn run_to_round(tabs: [BrowserTab], round: Int, pace: Str, within: Duration) {
  for tab in tabs { tab.click(pace) }
  expect becomes_true(within, () => is_in_round(tabs[0], round))
  for tab in tabs { tab.click("Pause") }
}

// Does that quickly, in a window that's small meanwhile.
pub fn hurry_to_round(tab: BrowserTab, round: Int) {
  tab.resize(100, 100)
  run_to_round([tab], round, "Fast", within: 20s)
  tab.resize(1080, 640)
  wait(200ms)
}

// A point is in the hall's units, and a pixel is counted from the corner of the stage, which the
// canvas fills.
pub fn pixel_of(point: Vec2) -> Vec2 { fitted.to_uv(point) * vec2(760, 640) }

pub fn color_at(tab: BrowserTab, point: Vec2) -> TestColor {
  pixel = pixel_of(point)
  tab.color_at(css("canvas"), F64(pixel.x), F64(pixel.y))
}

pub fn point_at_pixel(tab: BrowserTab, pixel: Vec2) {
  tab.point_at(css(".stage"), F64(pixel.x), F64(pixel.y))
}

pub fn point_at(tab: BrowserTab, point: Vec2) { point_at_pixel(tab, pixel_of(point)) }

pub fn finger_down(tab: BrowserTab, pixel: Vec2, finger: Int = 1) {
  tab.finger_down(css(".stage"), F64(pixel.x), F64(pixel.y), finger: finger)
}

pub fn finger_move(tab: BrowserTab, pixel: Vec2) {
  tab.finger_move(css(".stage"), F64(pixel.x), F64(pixel.y))
}

// `meanwhile` happens just before the mouse or the finger lets go.
pub fn drag_pixels(
  tab: BrowserTab,
  from: Vec2,
  to: Vec2,
  by_finger: Bool = false,
  meanwhile: fn() = do_nothing,
) {
  if by_finger {
    finger_down(tab, from)
    finger_move(tab, to)
  } else {
    point_at_pixel(tab, from)
    tab.pointer_down()
    point_at_pixel(tab, to)
  }

  meanwhile()
  if by_finger { tab.finger_up() } else { tab.pointer_up() }
}

pub fn do_nothing() {}

pub fn drag(tab: BrowserTab, from: Vec2, to: Vec2) {
  drag_pixels(tab, pixel_of(from), pixel_of(to))
}

pub fn desk_at(desk: Kind) -> Vec2 { fitted.at(layout.angle_of(desk), layout.counter_ring) }

pub fn brightness(color: TestColor) -> Int { max(color.r, max(color.g, color.b)) }

// Whether a pixel is bright, and nearer in hue to this department's color than to any other's.
pub fn wears(color: TestColor, kind: Kind) -> Bool {
  brightness(color) > 110
    and departments.Department.all.min_by(other => hue_gap(color, other.hex()))
      == departments.of(kind)
}

fn hue_gap(color: TestColor, hex: u32) -> Int {
  wanted = TestColor { r: (hex >> 16) % 256, g: (hex >> 8) % 256, b: hex % 256 }
  [(color.r, wanted.r), (color.g, wanted.g), (color.b, wanted.b)].sum(
    ((seen, expected)) => (
      seen * 255 / brightness(color) - expected * 255 / brightness(wanted)
    ).abs()
  )
}

// How many of these points have a department's color.
pub fn count_wearing(tab: BrowserTab, points: [Vec2], kind: Kind) -> Int {
  var found = 0
  for point in points { found += Int(wears(color_at(tab, point), kind)) }
  found
}

// Points along an arc of one of the hall's rings, on both sides of a department.
pub fn arc(kind: Kind, ring: F32, half_angle: F32) -> List<Vec2> {
  List.filled_by(21, at => fitted.at(layout.angle_of(kind) + (F32(at) / 10 - 1) * half_angle, ring))
}

// Points across a link's ribbon, part of the way along it.
pub fn across(kind: Kind, desk: Kind, along: F32) -> List<Vec2> {
  sweep = paths.Sweep.of(Link { kind, desk })
  middle = sweep.at(along, fitted)
  aside = (sweep.at(along + 0.01, fitted) - middle).normalize_or_zero().perpendicular()
  List.filled_by(21, at => middle + aside * (F32(at - 10) * 0.23))
}

// A passing spark or caller may hide a link in places, so it has to show at three of five.
pub fn shows_link(tab: BrowserTab, kind: Kind, desk: Kind) -> Bool {
  var seen = 0
  for along in [F32(0.3), 0.38, 0.46, 0.56, 0.64] {
    seen += Int(across(kind, desk, along).any(point => wears(color_at(tab, point), kind)))
  }

  seen >= 3
}

pub fn is_pale(color: TestColor) -> Bool { min(color.r, min(color.g, color.b)) > 170 }

pub fn count_pale(tab: BrowserTab, points: [Vec2]) -> Int {
  var found = 0
  for point in points { found += Int(is_pale(color_at(tab, point))) }
  found
}

// Whether the floor between this queue and the next is red, where it's usually blue.
pub fn is_in_halo(tab: BrowserTab, kind: Kind) -> Bool {
  color = color_at(tab, fitted.at(layout.angle_of(kind) + layout.sector / 2, layout.gate_ring + 4))
  color.r > color.g + 8
}

pub fn along(kind: Kind, desk: Kind) -> List<Vec2> {
  List.filled_by(30, at => paths.Sweep.of(Link { kind, desk }).at(0.15 + F32(at) * 0.022, fitted))
}

// Only a spark is whiter than the palest face.
pub fn count_white(tab: BrowserTab, points: [Vec2]) -> Int {
  var found = 0
  for point in points {
    color = color_at(tab, point)
    found += Int(min(color.r, min(color.g, color.b)) > 240)
  }

  found
}

pub fn is_inside(inner: BoundingBox, outer: BoundingBox) -> Bool {
  outer.x <= inner.x <= outer.x + outer.width - inner.width
    and outer.y <= inner.y <= outer.y + outer.height - inner.height
}

pub fn overlaps(box: BoundingBox, other: BoundingBox) -> Bool {
  box.x - other.width < other.x < box.x + box.width
    and box.y - other.height < other.y < box.y + box.height
}

// How many pixels the middle of a box is from a point in the hall, which starts beside the panel.
pub fn distance_to(box: BoundingBox, point: Vec2) -> F64 {
  middle = vec2(F32(box.x + box.width / 2 - 320), F32(box.y + box.height / 2))
  F64((middle - pixel_of(point)).length())
}
