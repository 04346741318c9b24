import widgets/tooltips
import ./arranging
import ./card
import ./inkwell
import ./leader { Leader }
import ./locker { DeviceLocker, Locker }
import ./stage
import ./storeroom
import ./studio
import ./toolbar

with Locker = DeviceLocker {}

// The showpiece's line is the only one that may be thrown away before it has been drawn.
claim never uses Leader.stop except [studio.end_show]

view Page() {
  <main
    class="launderette dark"
    class.arranging={studio.is_arranging}
    on.keydown={toolbar.key_down(event)}
  >
    <header>
      <h1>"A Pen to Dance With"</h1>
      <p>"You lead, and a second pen follows."</p>
      <toolbar.Toolbar/>
    </header>
    <stage.Stage/>
    if studio.is_arranging {
      <arranging.Caption/>
      <storeroom.Storeroom/>
    } else {
      <card.Caption/>
    }
    <p class="sideways">"Turn your phone sideways for a bigger floor."</p>
    <inkwell.Picker/>
    if not studio.is_arranging { <card.DanceCard/> }
    <tooltips.Tooltips/>
  </main>
}
