// The choice of inks, which recolors the whole picture.
import ./inks { Inks }

pub var chosen = Inks.brights

pub fn choose(choice: Inks) { @chosen = choice }

pub view Picker() {
  <fieldset class="inkwell" aria-label="Inks">
    for choice in Inks.all {
      <label>
        <input
          type="radio"
          name="inks"
          checked={@chosen == choice}
          on.change={choose(choice)}
          style.--paper={choice.paper}
          style.--first={choice.tint(:twirl)}
          style.--second={choice.tint(:orbit)}
          style.--third={choice.tint(:mirror)}
        />
        {choice.title}
      </label>
    }
  </fieldset>
}
