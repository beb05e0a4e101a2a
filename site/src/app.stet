// The page's frame: its header, the board, the panel beside it and the dialogs.
import icons { Icon }
import widgets/dialog
import widgets/toasts
import ./board/board { Board }
import ./help { HelpDialog }
import ./keys
import ./panel/panel { Panel }
import ./rooms { RoomsDialog }
import ./sound
import ./speaker { Speaker, WebAudio }

with Speaker = WebAudio {}

var shows_rooms = false
var shows_help = false

view Page() {
  <div class="app dark" on.keydown={keys.press(event)}>
    <Header/>
    <main>
      <Board/>
      <Panel/>
    </main>
    if @shows_rooms { <RoomsDialog on.close={@shows_rooms = false}/> }
    if @shows_help { <HelpDialog on.close={@shows_help = false}/> }
    <dialog.ConfirmDialog/>
    <toasts.ToastList/>
  </div>
}

view Header() {
  <header>
    <hgroup>
      <h1>"Statues Know Who's Watching"</h1>
      <p class="wide-only">
        "They creep only when unseen. Find the invisible ghosts, then sneak one statue out."
      </p>
    </hgroup>
    <button
      class="ghost icon"
      aria-label={if sound.is_muted { "Unmute" } else { "Mute" }}
      on.click={sound.toggle()}
    >
      <Icon name={if sound.is_muted { icons.volume_x } else { icons.volume_2 }}/>
    </button>
    <button class="ghost icon" aria-label="Help" on.click={@shows_help = true}>
      <Icon name={icons.circle_question_mark}/>
    </button>
    <button on.click={@shows_rooms = true}><Icon name={icons.door_open}/>"Rooms"</button>
  </header>
}
