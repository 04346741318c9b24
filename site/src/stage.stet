// The dance floor, and the pointer that draws on it.
import ./dancers
import ./inks { Inks }
import ./ribbon { Ribbon, Swatch }
import ./room
import ./scenery
import ./studio
import ./vector { Vector }

const whole_room = "0 0 {room.width} {room.height}"

// The pointer that's drawing. Any other, such as a second finger, is ignored until it lifts.
var drawing_pointer: Int? = none

fn on_floor(event: PointerEvent) -> Vector {
  Vector { x: event.x, y: event.y } * (F64(room.width) / event.width)
}

fn aim(event: PointerEvent) {
  if @drawing_pointer is some(id) and id != event.id { return }
  studio.aim(on_floor(event))
}

fn press(event: PointerEvent) {
  if event.button != 0 or @drawing_pointer is not none { return }
  @drawing_pointer = event.id
  studio.press(on_floor(event))
}

fn release(event: PointerEvent) {
  if @drawing_pointer != event.id { return }
  @drawing_pointer = none
  studio.release()
}

// The floor is a stack of drawings, so that the moving pens don't make the browser repaint the ink.
pub view Stage() {
  <div class="stage" style.--leader={Inks.brights.leader} style.--partner={Inks.brights.partner}>
    <svg viewBox={whole_room} aria-hidden="true">
      <scenery.Floor/>
      for i, finished in studio.ribbons key i { <DryRibbon drawn={finished}/> }
      if studio.unfinished is some(unfinished) { <DryRibbon drawn={unfinished}/> }
    </svg>
    <svg viewBox={whole_room} aria-hidden="true">
      if studio.unfinished?.wet_swatch() is some(wet) { <Length swatch={wet}/> }
    </svg>
    <svg viewBox={whole_room} aria-hidden="true"><scenery.Furnishings/></svg>
    <svg
      id="floor"
      viewBox={whole_room}
      role="application"
      aria-label="Dance floor"
      on.pointerdown={press(event)}
      on.pointermove={aim(event)}
      on.pointerup={release(event)}
      on.pointercancel={release(event)}
    >
      <dancers.Couple couple={studio.couple} is_down={studio.pen.is_down}/>
    </svg>
  </div>
}

view DryRibbon(drawn: Ribbon) {
  <g class="ribbon">
    for i, swatch in drawn.dry key i { <Length swatch={swatch}/> }
  </g>
}

view Length(swatch: Swatch) {
  tint = Inks.brights.tint(swatch.figure)

  <g class="swatch">
    <path class="front" fill={tint} d={swatch.front}/>
    <path class="back" fill={tint} d={swatch.back}/>
    <path class="laces" stroke={tint} d={swatch.laces}/>
    <path class="partner-trail" stroke={Inks.brights.partner} d={swatch.partner_trail}/>
    <path class="leader-trail" stroke={Inks.brights.leader} d={swatch.leader_trail}/>
  </g>
}
