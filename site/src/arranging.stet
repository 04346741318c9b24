// The floor while the room is being arranged.
import ./easel { Refusal }
import ./mover { Load }
import ./room { Piece }
import ./scenery
import ./studio

// A handle stays where its piece stood until that's set down, and so keeps the focus. A mouse press
// just beside it would take that away, unless it were prevented.
pub view Handles() {
  <svg
    id="handles"
    viewBox="0 0 {room.width} {room.height}"
    role="group"
    aria-label="Furniture"
    on.mousedown={event.prevent_default()}
    on.pointerdown={mover.grab_nearest(event)}
    on.pointermove={mover.drag(event)}
    on.pointerup={mover.drop(event)}
    on.pointercancel={mover.interrupt(event)}
  >
    <defs>
      <pattern
        id="stripes"
        width="130"
        height="130"
        patternUnits="userSpaceOnUse"
        patternTransform="rotate(45)"
      >
        <rect width="45" height="130"/>
      </pattern>
    </defs>
    for piece in Piece.all {
      area = piece.area_at(studio.plan.place_of(piece) else continue)
      <rect
        id={mover.handle_id(piece)}
        class="handle"
        class.chosen={mover.chosen == piece}
        x={area.left}
        y={area.top}
        width={area.width()}
        height={area.height()}
        rx="60"
        role="button"
        aria-label={piece.title}
        aria-pressed={mover.carried?.piece == piece}
        aria-describedby="key-help"
        tabindex="0"
        on.keydown={mover.key_down(event, piece)}
        on.blur={mover.put_back(piece)}
      />
    }
    if mover.carried is some(load) {
      <Carried load={load} may_stand={mover.objection is none}/>
    }
  </svg>
  <p id="key-help">
    "Space picks up and sets down. Arrows move. R turns a bench. Delete puts away."
  </p>
}

view Carried(load: Load, may_stand: Bool) {
  area = load.piece.area_at(load.place)

  <g
    id="carried"
    class.refused={not may_stand}
    class.leaving={load.is_over_storeroom}
    aria-hidden="true"
  >
    <scenery.LoosePiece piece={load.piece} place={load.place}/>
    <rect
      class="verdict"
      x={area.left}
      y={area.top}
      width={area.width()}
      height={area.height()}
      rx="60"
    />

    // This is above the piece, where a finger doesn't hide it.
    <g class="mark" transform="translate({area.left + area.width() / 2} {area.top - 280})">
      <circle r="200"/>
      if may_stand {
        <path class="tick" d="M-90 5l65 65l115-135"/>
      } else {
        <path class="cross" d="M-75-75l150 150m0-150l-150 150"/>
      }
    </g>
  </g>
}

pub view Caption() {
  <p id="caption" role="status">{caption()}</p>
}

fn caption() -> Text {
  if mover.objection is some(reason) { return "Not here: that would {harm_of(reason)}." }
  if mover.refused is some(reason) { return "Nothing moved: that would {harm_of(reason)}." }
  if mover.carried is some(load) {
    ending = if load.is_over_storeroom { "wait in the storeroom" } else { "stand here" }
    return "The {load.piece.title.lower_ascii()} may {ending}."
  }

  "Drag the furniture about, or to the storeroom and back. Then press Done."
}

table harm_of(reason: Refusal) -> Str {
  :off_floor => "leave it partly off the floor"
  :overlap   => "overlap another piece"
  :on_trail  => "cover your partner's trail"
  :shuts_off => "shut the pens out of some of the floor"
}
