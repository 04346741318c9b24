// The dance floor, with the ribbons and the dancers on it.
import ./arranging
import ./dancers
import ./inkwell
import ./keeper
import ./ribbon { Ribbon, Swatch }
import ./room
import ./scenery
import ./steering
import ./studio

const whole_room = "0 0 {room.width} {room.height}"

// The floor is a stack of drawings, so that the moving pens don't make the browser repaint the ink.
pub view Stage() {
  <div
    class="stage {inkwell.chosen.name}"
    style.--paper={inkwell.chosen.paper}
    style.--leader={inkwell.chosen.leader}
    style.--partner={inkwell.chosen.partner}
  >
    <svg viewBox={whole_room} aria-hidden="true">
      <scenery.Floor/>
      <FinishedRibbons/>
      <UnfinishedRibbon/>
    </svg>
    <svg viewBox={whole_room} aria-hidden="true"><WetEnd/></svg>
    <svg id="furnishings" viewBox={whole_room} aria-hidden="true">
      <scenery.Furnishings plan={studio.plan}/>
    </svg>
    if studio.is_arranging { <arranging.Handles/> } else { <DanceFloor/> }
    <keeper.Notices/>
  </div>
}

view DanceFloor() {
  <svg
    id="floor"
    viewBox={whole_room}
    role="application"
    aria-label="Dance floor"
    aria-describedby="key-help"
    tabindex="0"
    on.keydown={steering.key_down(event)}
    on.keyup={steering.key_up(event)}
    on.blur={steering.lose_focus()}
    on.pointerdown={steering.pointer_down(event)}
    on.pointermove={steering.pointer_move(event)}
    on.pointerup={steering.pointer_up(event)}
    on.pointercancel={steering.end_line(event)}
  >
    <dancers.Couple couple={studio.couple} is_down={studio.is_inking}/>
  </svg>
  <p id="key-help">"Arrow keys lead. Space lowers and lifts your pen. Shift hurries."</p>
}

// These three are separate views, so that a frame's work doesn't grow with the picture.
view FinishedRibbons() {
  for i, finished in studio.ribbons key i {
    <DryRibbon drawn={finished} ends_layer={ends_layer(i, studio.ribbons.size)}/>
  }
}

// New ink makes the browser repaint all that's under it in its layer, which stalls a large picture.
// So older ribbons are gathered into a few layers that seldom change.
fn ends_layer(place: Int, ribbons: Int) -> Bool {
  [8, 64, 512].any(batch => place + 1 == ribbons / batch * batch)
}

view UnfinishedRibbon() {
  if studio.unfinished is some(unfinished) { <DryRibbon drawn={unfinished}/> }
}

view WetEnd() {
  if studio.unfinished?.wet_swatch() is some(wet) { <Length swatch={wet}/> }
}

view DryRibbon(drawn: Ribbon, ends_layer: Bool = false) {
  <g class="ribbon" style.will-change={if ends_layer { "transform" } else { none }}>
    for i, swatch in drawn.dry key i { <Length swatch={swatch}/> }
  </g>
}

view Length(swatch: Swatch) {
  tint = inkwell.chosen.tint(swatch.figure)

  <g class="swatch">
    <path class="front" fill={tint} d={swatch.front}/>
    <path class="back" fill={tint} d={swatch.back}/>
    <path class="laces" stroke={tint} d={swatch.laces}/>
    <path class="partner-trail" stroke={inkwell.chosen.partner} d={swatch.partner_trail}/>
    <path class="leader-trail" stroke={inkwell.chosen.leader} d={swatch.leader_trail}/>
  </g>
}
