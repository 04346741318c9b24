// Carrying the furniture. The room doesn't change until a piece is set down.
import ./easel { Refusal }
import ./room { Piece, Place, Room }
import ./steering
import ./studio
import ./vector { Vector }

const arrow_step = 100.0

pub data Load { piece: Piece, place: Place }

pub var carried: Load? = none

// Why the last change was refused, and why setting the carried piece down would be.
pub var refused: Refusal? = none

pub live objection = if @carried is some(load) {
  studio.picture.refusal(room_with(load))
} else {
  none
}

fn room_with(load: Load) -> Room { studio.plan.moving(load.piece, load.place) }

task start_afresh {
  restart on studio.picture, studio.is_arranging

  @carried = none
  @refused = none
}

pub fn handle_id(piece: Piece) -> HtmlName { "handle-{piece.name}" }

fn change_room(plan: Room) {
  @carried = none
  @refused = none
  studio.arrange(plan) catch reason { @refused = reason }
}

fn pick_up(piece: Piece) {
  @carried = Load { piece, place: studio.plan.place_of(piece) else piece.usual_place() }
  @refused = none
}

fn set_down() {
  load = @carried else return
  change_room(room_with(load))
}

pub fn put_back(piece: Piece) {
  if @carried?.piece == piece { @carried = none }
}

fn Load.move_to(edit self, corner: Vector) {
  @place = @piece.kept_on_floor(Place { ..@place, corner: corner.point() })
}

pub fn turn(piece: Piece) {
  if not piece.can_turn() { return }
  if edit @carried is some(load) and load.piece == piece {
    load.place = piece.kept_on_floor(piece.turned(load.place))
  } else if studio.plan.place_of(piece) is some(place) {
    change_room(studio.plan.moving(piece, piece.turned(place)))
  }
}

pub fn key_down(event: KeyEvent, piece: Piece) {
  if event.ctrl or event.alt or event.meta { return }
  match event.key {
    " " | "Enter" | "r" | "R" if event.repeat => {}
    " " | "Enter" => if @carried is none { pick_up(piece) } else { set_down() }
    "r" | "R" => turn(piece)
    "Escape" => put_back(piece)
    else => {
      direction = steering.direction_of(event.key) else return
      edit load = @carried else return
      load.move_to(Vector.at(load.place.corner) + direction * arrow_step)
    }
  }

  event.prevent_default()
}
