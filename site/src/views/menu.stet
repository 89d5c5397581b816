// The buttons in the corner of the page, and the dialogs that they open.
import icons { Icon }
import ../state/sound
import ./builder { Builder }
import ./help { Help }
import ./picker { Picker }

type Dialog = picker | builder | help

var opened: Dialog? = none

pub view Menu() {
  <nav>
    <button aria-label="Nests" on.click={@opened = :picker}>
      <Icon name={icons.egg}/><span>"Nests"</span>
    </button>
    <button aria-label="Build" on.click={@opened = :builder}>
      <Icon name={icons.shovel}/><span>"Build"</span>
    </button>
    <button class="icon" aria-label="Sound" aria-pressed={sound.is_on} on.click={sound.toggle()}>
      <Icon name={if sound.is_on { icons.volume_2 } else { icons.volume_x }}/>
    </button>
    <button class="icon" aria-label="Help" on.click={@opened = :help}>
      <Icon name={icons.circle_question_mark}/>
    </button>
  </nav>
  match @opened {
    some(:picker) => <Picker on.close={@opened = none}/>
    some(:builder) => <Builder on.close={@opened = none}/>
    some(:help) => <Help on.close={@opened = none}/>
    none => {}
  }
}
