import ./card
import ./stage

view Page() {
  <main class="launderette dark">
    <header>
      <h1>"A Pen to Dance With"</h1>
      <p>"You lead, and a second pen follows."</p>
    </header>
    <stage.Stage/>
    <card.Caption/>
    <card.DanceCard/>
  </main>
}
