// The buttons in the corner of the page, and the dialogs that they open.
import icons { Icon }
import ./builder { Builder }
import ./picker { Picker }

type Dialog = picker | builder

var opened: Dialog? = none

pub fn open_builder() { @opened = :builder }

pub view Menu() {
  <nav>
    <button aria-label="Nests" on.click={@opened = :picker}>
      <Icon name={icons.egg}/><span>"Nests"</span>
    </button>
    <button aria-label="Build" on.click={open_builder()}>
      <Icon name={icons.shovel}/><span>"Build"</span>
    </button>
  </nav>
  match @opened {
    some(:picker) => <Picker on.close={@opened = none}/>
    some(:builder) => <Builder on.close={@opened = none}/>
    none => {}
  }
}
