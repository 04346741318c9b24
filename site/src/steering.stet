// Leading by pointer and by keyboard.
import ./room
import ./studio
import ./vector { Vector }

// These are in millimeters a tick. The partner reads the first as steady, and the second as quick.
const arrow_speed = 45.0
const shifted_speed = 140.0

// The pointer that's drawing. Any other, such as a second finger, is ignored until it lifts.
var drawing_pointer: Int? = none
var held_arrows = Set<Text>()

fn is_intruder(event: PointerEvent) -> Bool { @drawing_pointer is some(id) and id != event.id }

fn on_floor(event: PointerEvent) -> Vector {
  Vector { x: event.x, y: event.y } * (F64(room.width) / event.width)
}

pub fn is_plain_press(event: PointerEvent) -> Bool {
  // On a Mac this opens a menu, and the release may never be reported.
  is_ctrl_click = event.ctrl and not event.touch and not event.pen
  event.button == 0 and not is_ctrl_click
}

pub fn pointer_down(event: PointerEvent) {
  if not is_plain_press(event) or is_intruder(event) { return }
  @drawing_pointer = event.id
  studio.press(on_floor(event))
}

pub fn pointer_move(event: PointerEvent) {
  are_keys_drawing = studio.pen.is_pressed and @drawing_pointer is none
  if not is_intruder(event) and not are_keys_drawing { studio.aim(on_floor(event)) }
}

pub fn pointer_up(event: PointerEvent) {
  if @drawing_pointer != event.id { return }
  @drawing_pointer = none
  studio.release()
}

pub table direction_of(key: Str) -> Vector? {
  "ArrowLeft"  => Vector { x: -1.0 }
  "ArrowRight" => Vector { x: 1.0 }
  "ArrowUp"    => Vector { y: -1.0 }
  "ArrowDown"  => Vector { y: 1.0 }
  else         => none
}

// A Mac may not report an arrow that's let go while this is down.
const command_key = "Meta"

pub fn key_down(event: KeyEvent) {
  if event.key == command_key { return let_go_of_arrows() }
  if event.ctrl or event.alt or event.meta { return }
  if event.key == " " {
    event.prevent_default()
    if event.repeat { return }
    studio.toggle_pen()
  } else if direction_of(event.key) is not none {
    event.prevent_default()
    studio.end_show()
    @held_arrows.add(event.key)
  }

  steer(event)
}

pub fn key_up(event: KeyEvent) {
  if event.key == command_key { return let_go_of_arrows() }
  @held_arrows.swap_remove(event.key)
  steer(event)
}

fn steer(event: KeyEvent) {
  var direction = Vector {}
  for arrow in @held_arrows { direction += direction_of(arrow) else Vector {} }

  studio.steer(direction.at_most(1.0) * (if event.shift { shifted_speed } else { arrow_speed }))
}

fn let_go_of_arrows() {
  @held_arrows = Set<Text>()
  studio.steer(Vector {})
}

// Once the floor has lost the focus, it may never hear that a key or a button was let go.
pub fn let_go() {
  @drawing_pointer = none
  let_go_of_arrows()
  studio.release()
}
