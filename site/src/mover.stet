// Carrying the furniture. The room doesn't change until a piece is set down.
import page
import ./easel { Refusal }
import ./geometry { Area }
import ./room { Piece, Place, Room }
import ./steering
import ./studio
import ./vector { Vector }

const arrow_step = 100.0

// A press picks up a piece from this many millimeters away, since they're small on a phone.
const grabbing_distance = 300.0

// A press that moves by fewer pixels than this only chooses its piece.
const shortest_drag = 4.0

// `pressed_at` is in the window's pixels, and `to_middle` goes from the pointer to the piece's.
pub data Grip { pointer: Int, pressed_at: Vector, to_middle: Vector, has_moved: Bool = false }

// There's no grip if the keys are carrying it.
pub data Load { piece: Piece, place: Place, grip: Grip? = none, is_over_storeroom: Bool = false }

fn Load.destination(self) -> Place? {
  if @is_over_storeroom { none } else { @place }
}

pub var carried: Load? = none

// The piece that was touched last, which the storeroom's buttons act on.
pub var chosen = Piece.middle_bench

// Why the last change was refused, and why setting the carried piece down would be.
pub var refused: Refusal? = none

pub live objection = if @carried is some(load) {
  studio.picture.refusal(studio.plan.moving(load.piece, load.destination()))
} else {
  none
}

task start_afresh {
  restart on studio.picture, studio.is_arranging

  @carried = none
  @refused = none
}

pub fn handle_id(piece: Piece) -> HtmlName { "handle-{piece.name}" }

fn change_room(plan: Room) {
  @carried = none
  @refused = none
  studio.arrange(plan) catch reason { @refused = reason }
}

// The storeroom has its own handles, so the focus has to follow a piece in and out.
fn move_piece(piece: Piece, to: Place?) {
  @chosen = piece
  change_room(studio.plan.moving(piece, to))
  Window.focus(handle_id(piece))
}

pub fn put_away(piece: Piece) { move_piece(piece, none) }
pub fn restore_usual_room() { change_room(room.usual) }

fn pick_up(piece: Piece, grip: Grip? = none) {
  @chosen = piece
  standing = studio.plan.place_of(piece)
  is_over_storeroom = standing is none and grip is not none
  @carried = Load { piece, place: standing else piece.usual_place(), grip, is_over_storeroom }
  @refused = none
}

fn set_down() {
  load = @carried else return
  move_piece(load.piece, load.destination())
}

pub fn put_back(piece: Piece) {
  if @carried?.piece == piece { @carried = none }
}

fn Load.move_to(edit self, corner: Vector) {
  @place = @piece.kept_on_floor(Place { ..@place, corner: corner.point() })
}

pub fn turn(piece: Piece) {
  if not piece.can_turn() { return }
  if edit @carried is some(load) and load.piece == piece {
    load.place = piece.kept_on_floor(piece.turned(load.place))
  } else if studio.plan.place_of(piece) is some(place) {
    @chosen = piece
    change_room(studio.plan.moving(piece, piece.turned(place)))
  }
}

pub fn key_down(event: KeyEvent, piece: Piece) {
  if event.ctrl or event.alt or event.meta { return }
  match event.key {
    " " | "Enter" | "r" | "R" if event.repeat => {}
    " " | "Enter" => if @carried is none { pick_up(piece) } else { set_down() }
    "r" | "R" => turn(piece)
    "Delete" | "Backspace" => put_away(piece)
    "Escape" => put_back(piece)
    else => {
      direction = steering.direction_of(event.key) else return
      edit load = @carried else return
      load.move_to(Vector.at(load.place.corner) + direction * arrow_step)
    }
  }

  event.prevent_default()
}

fn in_window(event: PointerEvent) -> Vector { Vector { x: event.client_x, y: event.client_y } }

// Where the pointer is, in the floor's millimeters. A drag may start in the storeroom, so this
// can't go by the handler's own element.
fn dragged_spot(event: PointerEvent) -> Vector {
  box = page.rect(".stage") else panic("there's no stage")
  (in_window(event) - Vector { x: box.x, y: box.y }) * (F64(room.width) / box.width)
}

fn is_in_storeroom(event: PointerEvent) -> Bool {
  box = page.rect("#storeroom") else return false
  0.0 <= event.client_x - box.x <= box.width and 0.0 <= event.client_y - box.y <= box.height
}

fn half_of(area: Area) -> Vector { Vector { x: F64(area.width()), y: F64(area.height()) } / 2.0 }

fn distance_to(piece: Piece, spot: Vector) -> F64 {
  area = piece.area_at(studio.plan.place_of(piece) else return F64.infinity())
  x = spot.x.clamp(F64(area.left), F64(area.right))
  y = spot.y.clamp(F64(area.top), F64(area.bottom))
  (Vector { x, y } - spot).length()
}

pub fn grab_nearest(event: PointerEvent) {
  spot = dragged_spot(event)
  piece = Piece.all.min_by(it => distance_to(it, spot)) else never
  if distance_to(piece, spot) <= grabbing_distance { grab(event, piece) }
}

pub fn grab(event: PointerEvent, piece: Piece) {
  is_intruder = @carried?.grip is some(grip) and grip.pointer != event.id
  if is_intruder or not steering.is_plain_press(event) { return }
  to_middle = match studio.plan.place_of(piece) {
    some(place) => Vector.at(place.corner) + half_of(piece.area_at(place)) - dragged_spot(event)
    none => Vector {}
  }

  pick_up(piece, grip: Grip { pointer: event.id, pressed_at: in_window(event), to_middle })
  Window.focus(handle_id(piece))
}

fn is_dragging(event: PointerEvent) -> Bool { @carried?.grip?.pointer == event.id }

pub fn drag(event: PointerEvent) {
  if not is_dragging(event) { return }
  edit load = @carried else return
  grip = load.grip else return
  if not grip.has_moved and (in_window(event) - grip.pressed_at).length() < shortest_drag { return }
  load.move_to(dragged_spot(event) + grip.to_middle - half_of(load.piece.area_at(load.place)))
  load.is_over_storeroom = is_in_storeroom(event)
  load.grip = Grip { ..grip, has_moved: true }
}

pub fn drop(event: PointerEvent) {
  if is_dragging(event) { set_down() }
}

pub fn interrupt(event: PointerEvent) {
  if is_dragging(event) { @carried = none }
}
