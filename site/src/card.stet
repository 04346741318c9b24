// The dance card lists the figures, and the caption says what the partner is doing now.
import ./easel { NoReflection }
import ./figures { Figure, ticks_per_beat }
import ./inkwell
import ./reflector
import ./studio

pub view DanceCard() {
  live danced = studio.figures_danced

  <aside class="dance-card" aria-labelledby="card-title">
    <header>
      <h2 id="card-title">"Dance card"</h2>
      <p id="found">
        "{Figure.all.count(figure => @danced.has(figure))} of {Figure.all.size} danced"
      </p>
    </header>
    <ul>
      for figure in Figure.all {
        <Entry figure={figure} times={@danced.count(other => other == figure)}/>
      }
    </ul>
  </aside>
}

view Entry(figure: Figure, times: Int) {
  live is_current = studio.couple.count.figure() == figure
  live beats_begun = if @is_current {
    studio.couple.count.ticks_danced() / ticks_per_beat + 1
  } else {
    0
  }

  <li
    class.current={@is_current}
    class.danced={times > 0}
    style.--tint={inkwell.chosen.tint(figure)}
  >
    <strong>{figure.title}</strong>
    <span class="beats" role="img" aria-label={figure.beats.with_noun("beat", "beats")}>
      for beat in 0..figure.beats { <i class.lit={beat < @beats_begun}></i> }
    </span>
    <small>{figure.cue}</small>
    <span class="times" role="img" aria-label="Danced {times.with_noun("time", "times")}">
      "{times}"
    </span>
  </li>
}

pub view Caption() {
  live refused = if studio.is_showing { none } else { reflector.refused }

  // A screen reader announces a refusal, but not every figure.
  <p id="caption">
    <span role="status">
      if @refused is some(reason) { {explain(reason)} }
    </span>
    if @refused is none { {caption()} }
  </p>
}

table explain(reason: NoReflection) -> Str {
  :no_line           => "There's no line to reflect."
  :already_there     => "That line's reflection is already there."
  :through_furniture => "Not reflected: your partner's trail would cross the furniture."
}

fn caption() -> Text {
  if studio.is_showing {
    return "Press and draw anywhere on the floor to take the lead."
  }

  if not studio.couple.partner.is_holding {
    return "Your partner is waiting. Come back within reach, or lift your pen."
  }

  if not studio.is_inking { return "Press and draw to lead. Hold still for a twirl." }
  figure = studio.couple.count.figure() else return "Your partner is listening for the beat."
  if figure == :twirl and studio.couple.partner.twirl.is_empty() {
    return "You pulled out of the twirl."
  }

  describe(figure)
}

table describe(figure: Figure) -> Str {
  :side_step => "Side step: out and in, out and in."
  :orbit     => "Orbit: twice round you."
  :twirl     => "Twirl! Keep still and it makes a flower."
  :mirror    => "Mirror: you zig, your partner zags."
  :under_arm => "Under your arm, to the other side."
  :swing_out => "Swing out, wide round the bend."
  :promenade => "Promenade: close and quick."
  :sway      => "There's no room to twirl here, so you sway."
}
