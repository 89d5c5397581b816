// The buttons in the corner of the page, and the dialogs that they open.
import icons { Icon }
import ./picker { Picker }

type Dialog = picker

var opened: Dialog? = none

pub view Menu() {
  <nav>
    <button aria-label="Nests" on.click={@opened = :picker}>
      <Icon name={icons.egg}/><span>"Nests"</span>
    </button>
  </nav>
  match @opened {
    some(:picker) => <Picker on.close={@opened = none}/>
    none => {}
  }
}
