// The buttons above the floor, and their keyboard shortcuts.
import icons { Icon }
import router
import widgets/shortcuts
import ./easel { Picture }
import ./inkwell
import ./keeper
import ./poster
import ./radio
import ./reflector
import ./steering
import ./studio

type Shortcut = undo | redo

const commands = [
  shortcuts.Command { id: Shortcut.undo, label: "Undo", keys: "mod+z" },
  shortcuts.Command { id: Shortcut.redo, label: "Redo", keys: "mod+shift+z" },
]

var listener = shortcuts.Listener()

pub fn key_down(event: KeyEvent) {
  match @listener.press(event, commands) {
    some(:undo) => studio.go_back()
    some(:redo) => studio.go_forward()
    none => return
  }
}

var last_saved = Picture()
live is_unsaved = not studio.picture.lines.is_empty() and studio.picture != @last_saved

task guard_picture {
  run while (@is_unsaved and not keeper.is_kept) or studio.is_drawing

  await router.ask_before_leaving("Leave without saving your picture?")
}

fn save() {
  studio.put_pen_aside()
  svg = poster.draw(studio.picture, inkwell.chosen)
  Files.download(Files.from_bytes("ribbon.svg", "image/svg+xml", svg))
  @last_saved = studio.picture
}

fn toggle_arranging() {
  if studio.is_arranging { return studio.end_arranging() }
  steering.let_go()
  studio.start_arranging()
}

pub view Toolbar() {
  <div class="tools">
    <button
      class="ghost show"
      on.click={if studio.is_showing { studio.end_show() } else { studio.start_show() }}
    >
      if studio.is_showing {
        <Icon name={icons.pen_line}/><span>"My turn"</span>
      } else {
        <Icon name={icons.play}/><span>"Show me"</span>
      }
    </button>
    <button
      class="ghost arrange"
      class.done={studio.is_arranging}
      data-tip={if studio.is_arranging { "Bring the pens back" } else { "Move the furniture" }}
      on.click={toggle_arranging()}
    >
      if studio.is_arranging {
        <Icon name={icons.check}/><span>"Done"</span>
      } else {
        <Icon name={icons.armchair}/><span>"Arrange"</span>
      }
    </button>
    <button
      class="ghost"
      data-tip="Hear the beat"
      aria-pressed={radio.is_on}
      on.click={radio.toggle()}
    >
      <Icon name={icons.music}/><span>"Music"</span>
    </button>
    <button
      class="ghost icon"
      aria-label="Undo"
      data-tip="Undo"
      disabled={not studio.can_undo}
      on.click={studio.go_back()}
    >
      <Icon name={icons.undo_2}/>
    </button>
    <button
      class="ghost icon"
      aria-label="Redo"
      data-tip="Redo"
      disabled={not studio.can_redo}
      on.click={studio.go_forward()}
    >
      <Icon name={icons.redo_2}/>
    </button>
    <button
      class="ghost"
      data-tip="Add your last line's mirror image"
      disabled={not studio.can_reflect}
      on.click={reflector.reflect()}
    >
      <Icon name={icons.flip_vertical_2}/><span>"Reflect"</span>
    </button>
    <button
      class="ghost"
      data-tip="Clear the floor"
      disabled={not studio.has_picture}
      on.click={studio.mop()}
    >
      <Icon name={icons.brush_cleaning}/><span>"Mop"</span>
    </button>
    <button
      class="primary"
      data-tip="Download your picture as SVG"
      disabled={not studio.has_picture}
      on.click={save()}
    >
      <Icon name={icons.download}/><span>"Save"</span>
    </button>
  </div>
}
