// Carrying the furniture. The room doesn't change until a piece is set down.
import ./easel { Refusal }
import ./room { Piece, Place, Room }
import ./steering
import ./studio
import ./vector { Vector }

const arrow_step = 100.0

pub data Load { piece: Piece, place: Place }

pub var carried: Load? = none

// The piece that was touched last, which the storeroom's buttons act on.
pub var chosen = Piece.middle_bench

// Why the last change was refused, and why setting the carried piece down would be.
pub var refused: Refusal? = none

pub live objection = if @carried is some(load) {
  studio.picture.refusal(studio.plan.moving(load.piece, load.place))
} else {
  none
}

task start_afresh {
  restart on studio.picture, studio.is_arranging

  @carried = none
  @refused = none
}

pub fn handle_id(piece: Piece) -> HtmlName { "handle-{piece.name}" }

fn change_room(plan: Room) {
  @carried = none
  @refused = none
  studio.arrange(plan) catch reason { @refused = reason }
}

// The storeroom has its own handles, so the focus has to follow a piece in and out.
fn move_piece(piece: Piece, to: Place?) {
  @chosen = piece
  change_room(studio.plan.moving(piece, to))
  Window.focus(handle_id(piece))
}

pub fn put_away(piece: Piece) { move_piece(piece, none) }
pub fn restore_usual_room() { change_room(room.usual) }

fn pick_up(piece: Piece) {
  @chosen = piece
  @carried = Load { piece, place: studio.plan.place_of(piece) else piece.usual_place() }
  @refused = none
}

fn set_down() {
  load = @carried else return
  move_piece(load.piece, load.place)
}

pub fn put_back(piece: Piece) {
  if @carried?.piece == piece { @carried = none }
}

fn Load.move_to(edit self, corner: Vector) {
  @place = @piece.kept_on_floor(Place { ..@place, corner: corner.point() })
}

pub fn turn(piece: Piece) {
  if not piece.can_turn() { return }
  if edit @carried is some(load) and load.piece == piece {
    load.place = piece.kept_on_floor(piece.turned(load.place))
  } else if studio.plan.place_of(piece) is some(place) {
    @chosen = piece
    change_room(studio.plan.moving(piece, piece.turned(place)))
  }
}

pub fn key_down(event: KeyEvent, piece: Piece) {
  if event.ctrl or event.alt or event.meta { return }
  match event.key {
    " " | "Enter" | "r" | "R" if event.repeat => {}
    " " | "Enter" => if @carried is none { pick_up(piece) } else { set_down() }
    "r" | "R" => turn(piece)
    "Delete" | "Backspace" => put_away(piece)
    "Escape" => put_back(piece)
    else => {
      direction = steering.direction_of(event.key) else return
      edit load = @carried else return
      load.move_to(Vector.at(load.place.corner) + direction * arrow_step)
    }
  }

  event.prevent_default()
}
