import widgets/tooltips
import ./card
import ./inkwell
import ./stage
import ./toolbar

view Page() {
  <main class="launderette dark" on.keydown={toolbar.key_down(event)}>
    <header>
      <h1>"A Pen to Dance With"</h1>
      <p>"You lead, and a second pen follows."</p>
      <toolbar.Toolbar/>
    </header>
    <stage.Stage/>
    <card.Caption/>
    <p class="sideways">"Turn your phone sideways for a bigger floor."</p>
    <inkwell.Picker/>
    <card.DanceCard/>
    <tooltips.Tooltips/>
  </main>
}
