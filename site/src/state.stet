// What the page knows. None of it is on the GPU, so the hall carries on if that's lost.
import browser
import icons
import shading { vec2 }
import widgets/toasts
import ./deputy { Deputy }
import ./hand { Hand, Spot }
import ./layout { Layout, angle_of }
import ./rules/office { Kind, Refusal }
import ./world { Order, World, link_budget, round_seconds }

pub table Pace | title: Str | rate: F32 | icon: icons.Drawing {
  paused       | "Pause"    | 0         | icons.pause
  slow         | "Slow"     | 0.35      | icons.snail
  usual        | "Play"     | 1         | icons.play
  fast         | "Fast"     | 4         | icons.fast_forward
}

pub var pace = Pace.usual
pub var world = World(1)
pub var hand = Hand()

// The deputy is in charge until the viewer changes a link.
pub var deputy: Deputy? = Deputy()

// Only the first finger on the hall moves the hand.
var pointer_id = 0

pub live layout = @world.layout

pub fn advance(seconds: F32, fitted: Layout) {
  @world.resize(fitted)

  // A surge that's being held doesn't wander off.
  @hand.carry(edit @world)
  if @pace == :paused { return @world.linger(seconds / round_seconds) }
  rounds = seconds * @pace.rate / round_seconds
  @world.advance(rounds)
  if edit @deputy is some(in_charge) { in_charge.step(rounds, edit @world) }
}

pub fn set_deputy(is_in_charge: Bool) {
  @deputy = if is_in_charge { Deputy() } else { none }
}

pub fn hands() -> List<Hand> { [@hand, @deputy?.hand else Hand()] }

pub fn set_pace(chosen: Pace) { @pace = chosen }

pub fn set_trickle(rate: F32) { @world.set_trickle(rate) }

pub fn move_surge(index: Int, door: Kind) { @world.move_surge(index, angle_of(door)) }

fn spot_of(event: PointerEvent) -> Spot {
  uv = vec2(F32(event.x / max(event.width, 1.0)), F32(event.y / max(event.height, 1.0)))
  Spot { place: @world.layout.polar(@world.layout.from_uv(uv)), sign: door_sign_under(event) }
}

// A sign's size depends on its words and the window, so the browser is asked. The event's own
// target won't do, since that's the stage throughout a drag.
fn door_sign_under(event: PointerEvent) -> Kind? {
  sign = try document.element_from_point(event.client_x, event.client_y)?.closest(".door-sign")
  Kind.of(try sign.get_attribute("data-kind")?.to_int())
}

pub fn press(event: PointerEvent) {
  if event.button != 0 or is_second_finger(event) { return }
  @pointer_id = event.id
  @hand.press(spot_of(event), edit @world)
}

fn is_second_finger(event: PointerEvent) -> Bool {
  @hand.grip is not none and event.id != @pointer_id
}

pub fn move(event: PointerEvent) {
  if not is_second_finger(event) { @hand.move_to(spot_of(event), edit @world) }
}

pub fn release(event: PointerEvent) {
  if is_second_finger(event) { return }
  if @hand.release(@world) is some(order) { give(order) }

  // A finger that has lifted isn't over anything.
  if event.touch { let_go() }
}

pub fn cancel(event: PointerEvent) {
  if not is_second_finger(event) { let_go() }
}

fn let_go() { @hand = Hand() }

pub fn leave() {
  if @hand.grip is none { let_go() }
}

pub fn give(order: Order) {
  @world.obey(order) catch refusal { return toasts.show(explain(refusal), kind: :warning) }
  if order is not :toggle_lunch(_) | :favor(_) { @deputy = none }
}

fn explain(refusal: Refusal) -> Text {
  match refusal {
    :already_skilled => "That desk already has that skill."
    :over_budget => "The budget pays for {link_budget} links. Click one to cut it first."
  }
}
