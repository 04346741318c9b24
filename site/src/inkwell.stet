// The choice of inks, which recolors the whole picture.
import ./inks { Inks }

pub var chosen = Inks.brights

pub view Picker() {
  <fieldset class="inkwell" aria-label="Inks">
    for choice in Inks.all {
      <label>
        <input
          type="radio"
          name="inks"
          checked={@chosen == choice}
          on.change={@chosen = choice}
          style.--paper={choice.paper}
          style.--first={choice.tint(:twirl)}
          style.--second={choice.tint(:orbit)}
          style.--third={choice.tint(:mirror)}
        />
        {choice.title}
      </label>
    }
  </fieldset>
}
