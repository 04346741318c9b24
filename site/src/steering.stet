// Leading by pointer and by keyboard.
import browser
import ./room
import ./studio
import ./vector { Vector }

// These are in millimeters a tick. The partner reads the first as steady, and the second as quick.
const arrow_speed = 45.0
const shifted_speed = 140.0

type Device = mouse | finger | stylus
data Pointer { id: Int, device: Device }

var drawing_pointer: Pointer? = none
var held_arrows = Set<Text>()

fn is_drawing(event: PointerEvent) -> Bool { @drawing_pointer?.id == event.id }

fn is_intruder(event: PointerEvent) -> Bool {
  @drawing_pointer is not none and not is_drawing(event)
}

// Where the pointer is, in the floor's millimeters. The event has to be the floor's own.
fn floor_spot(event: PointerEvent) -> Vector {
  Vector { x: event.x, y: event.y } * (F64(room.width) / event.width)
}

pub fn is_plain_press(event: PointerEvent) -> Bool {
  // On a Mac this opens a menu, and the release may never be reported.
  is_ctrl_click = event.ctrl and not event.touch and not event.pen
  event.button == 0 and not is_ctrl_click
}

pub fn pointer_down(event: PointerEvent) {
  device = if event.pen { Device.stylus } else if event.touch { :finger } else { :mouse }

  // A hand often comes to rest on the floor just before its stylus lands.
  takes_lead = device == :stylus and @drawing_pointer?.device == :finger
  if not is_plain_press(event) or (is_intruder(event) and not takes_lead) { return }
  @drawing_pointer = Pointer { id: event.id, device }
  studio.press(floor_spot(event), event.time_stamp)
}

pub fn pointer_move(event: PointerEvent) {
  are_keys_drawing = studio.is_pressed and @drawing_pointer is none
  is_resting = event.touch and not is_drawing(event)  // A finger can't hover.
  if is_intruder(event) or are_keys_drawing or is_resting { return }
  for move in moves_in(event) { studio.aim(floor_spot(move), move.time_stamp) }
}

// A busy page gets one event for all the moves that it missed.
fn moves_in(event: PointerEvent) -> List<PointerEvent> {
  whole = browser.event_of(event.handle)?.as<browser.PointerEvent>() else return [event]
  if not whole.supports("getCoalescedEvents") { return [event] }
  moves = whole.get_coalesced_events().map(move => PointerEvent {
    ..event,
    x: event.x + move.client_x - whole.client_x,
    y: event.y + move.client_y - whole.client_y,
    time_stamp: event.time_stamp + (move.time_stamp - whole.time_stamp),
  })

  if moves.is_empty() { [event] } else { moves }
}

// The last of a line may only be reported as it's lifted.
pub fn pointer_up(event: PointerEvent) {
  if is_drawing(event) { pointer_move(event) }
  end_line(event)
}

pub fn end_line(event: PointerEvent) {
  if not is_drawing(event) { return }
  @drawing_pointer = none
  studio.release(event.time_stamp)
}

pub table direction_of(key: Str) -> Vector? {
  "ArrowLeft"  => Vector { x: -1.0 }
  "ArrowRight" => Vector { x: 1.0 }
  "ArrowUp"    => Vector { y: -1.0 }
  "ArrowDown"  => Vector { y: 1.0 }
  else         => none
}

// A Mac may not report an arrow that's let go while this is down.
const command_key = "Meta"

pub fn key_down(event: KeyEvent) {
  if event.key == command_key { return let_go_of_arrows(event.time_stamp) }
  if event.ctrl or event.alt or event.meta { return }
  if event.key == " " {
    event.prevent_default()
    if event.repeat { return }
    studio.toggle_pen(event.time_stamp)
  } else if direction_of(event.key) is not none {
    event.prevent_default()
    studio.end_show()
    @held_arrows.add(event.key)
  }

  steer(event)
}

pub fn key_up(event: KeyEvent) {
  if event.key == command_key { return let_go_of_arrows(event.time_stamp) }
  @held_arrows.swap_remove(event.key)
  steer(event)
}

fn steer(event: KeyEvent) {
  var direction = Vector {}
  for arrow in @held_arrows { direction += direction_of(arrow) else Vector {} }

  speed = if event.shift { shifted_speed } else { arrow_speed }
  studio.steer(direction.at_most(1.0) * speed, event.time_stamp)
}

fn let_go_of_arrows(time: F64) {
  @held_arrows = Set<Text>()
  studio.steer(Vector {}, time)
}

// Once the floor has lost the focus, it may never hear that a key or a button was let go. But a
// resting hand can move the focus within the page, and that mustn't interrupt its stylus.
pub fn lose_focus() {
  is_stylus_heard = @drawing_pointer?.device == :stylus and document.has_focus()
  if is_stylus_heard { let_go_of_arrows(studio.time_now()) } else { let_go() }
}

pub fn let_go() {
  @drawing_pointer = none
  let_go_of_arrows(studio.time_now())
  studio.release(studio.time_now())
}
