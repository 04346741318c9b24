import ./stage

view Page() {
  <main>
    <header>
      <h1>"A Pen to Dance With"</h1>
      <p>"You lead, and a second pen follows."</p>
    </header>
    <stage.Stage/>
  </main>
}
