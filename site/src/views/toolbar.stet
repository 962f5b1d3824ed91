import icons { Icon }
import widgets/menus
import widgets/shortcuts
import ../rules/samples { Sample }
import ../sharing
import ../workspace
import ./paste_dialog { PasteButton }

type Step = back | forward

const commands: List<shortcuts.Command<Step>> = [
  shortcuts.Command { id: Step.back, label: "Undo", keys: "mod+z" },
  shortcuts.Command { id: Step.forward, label: "Redo", keys: "mod+shift+z" },
]

var listener = shortcuts.Listener()

pub fn press(key: KeyEvent) {
  step = @listener.press(key, commands) else return
  match step {
    :back => workspace.step_back()
    :forward => workspace.step_forward()
  }
}

pub view Toolbar() {
  <div class="row">
    <button
      class="ghost icon"
      aria-label="Undo"
      data-tip="Undo"
      disabled={not workspace.history.can_undo()}
      on.click={workspace.step_back()}
    >
      <Icon name={icons.undo_2}/>
    </button>
    <button
      class="ghost icon"
      aria-label="Redo"
      data-tip="Redo"
      disabled={not workspace.history.can_redo()}
      on.click={workspace.step_forward()}
    >
      <Icon name={icons.redo_2}/>
    </button>
    <menus.Menu>
      view label() { "Start from" <Icon name={icons.chevron_down}/> }
      for sample in Sample.all {
        <menus.MenuItem on.click={workspace.open(sample.record())}>{sample.title}</menus.MenuItem>
      }
    </menus.Menu>
    <PasteButton/>
    <button on.click={sharing.copy_link()}><Icon name={icons.link}/>"Copy link"</button>
  </div>
}
