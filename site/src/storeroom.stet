// The storeroom has a bay for each loose piece, and the buttons for arranging.
import icons { Icon }
import ./mover
import ./room { Piece }
import ./scenery
import ./studio

pub view Storeroom() {
  live is_chosen_away = is_away(mover.chosen)

  <aside
    id="storeroom"
    class.receiving={mover.carried?.is_over_storeroom else false}
    aria-labelledby="storeroom-title"
  >
    <header>
      <h2 id="storeroom-title">"Storeroom"</h2>
      <p>"{Piece.all.count(piece => is_away(piece))} of {Piece.all.size} put away"</p>
    </header>
    <ul>
      for piece in Piece.all { <Bay piece={piece}/> }
    </ul>
    <footer>
      <strong id="chosen">{mover.chosen.title}</strong>
      <button
        aria-describedby="chosen"
        disabled={@is_chosen_away or not mover.chosen.can_turn()}
        on.click={mover.turn(mover.chosen)}
      >
        <Icon name={icons.rotate_cw}/><span>"Turn"</span>
      </button>
      <button
        aria-describedby="chosen"
        disabled={@is_chosen_away}
        on.click={mover.put_away(mover.chosen)}
      >
        <Icon name={icons.archive}/><span>"Put away"</span>
      </button>
      <button class="usual" on.click={mover.restore_usual_room()}>
        <Icon name={icons.house}/><span>"Usual room"</span>
      </button>
    </footer>
  </aside>
}

fn is_away(piece: Piece) -> Bool { studio.plan.place_of(piece) is none }

view Bay(piece: Piece) {
  <li>
    if is_away(piece) {
      <div
        id={mover.handle_id(piece)}
        class="bay stored"
        role="button"
        aria-pressed={mover.carried?.piece == piece}
        aria-describedby="key-help"
        tabindex="0"
        on.keydown={mover.key_down(event, piece)}
        on.blur={mover.put_back(piece)}
        on.pointerdown={mover.grab(event, piece)}
        on.pointermove={mover.drag(event)}
        on.pointerup={mover.drop(event)}
        on.pointercancel={mover.interrupt(event)}
      >
        <Portrait piece={piece}/>
      </div>
    } else {
      <div class="bay" aria-hidden="true"><Portrait piece={piece}/></div>
    }
  </li>
}

// The pieces are all drawn to one scale.
view Portrait(piece: Piece) {
  area = piece.area_at(piece.usual_place())

  <svg
    viewBox="{area.left + area.width() / 2 - 850} {area.bottom - 870} 1700 950"
    aria-hidden="true"
  >
    <scenery.LoosePiece piece={piece} place={piece.usual_place()}/>
  </svg>
  <small>{piece.title}</small>
}
