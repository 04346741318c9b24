import ./room
import ./scenery

view Page() {
  <main>
    <header>
      <h1>"A Pen to Dance With"</h1>
      <p>"You lead, and a second pen follows."</p>
    </header>
    <div class="stage">
      <svg viewBox="0 0 {room.width} {room.height}" role="img" aria-label="A launderette">
        <scenery.Floor/>
        <scenery.Furnishings/>
      </svg>
    </div>
  </main>
}
