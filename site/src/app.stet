// The page's frame: its header, the board, the panel beside it and the dialogs.
import icons { Icon }
import widgets/dialog
import widgets/toasts
import ./board/board { Board }
import ./keys
import ./panel/panel { Panel }
import ./rooms { RoomsDialog }
import ./sound

var shows_rooms = false

view Page() {
  <div class="app dark" on.keydown={keys.press(event)}>
    <Header/>
    <main>
      <Board/>
      <Panel/>
    </main>
    if @shows_rooms { <RoomsDialog on.close={@shows_rooms = false}/> }
    <dialog.ConfirmDialog/>
    <toasts.ToastList/>
  </div>
}

view Header() {
  <header>
    <hgroup>
      <h1>"Statues Know Who's Watching"</h1>
      <p class="wide-only">
        "They creep only when unseen. Find the invisible ghosts, then sneak one statue out."
      </p>
    </hgroup>
    <button
      class="ghost icon"
      aria-label={if sound.is_muted { "Unmute" } else { "Mute" }}
      on.click={sound.toggle()}
    >
      <Icon name={if sound.is_muted { icons.volume_x } else { icons.volume_2 }}/>
    </button>
    <button on.click={@shows_rooms = true}><Icon name={icons.door_open}/>"Rooms"</button>
  </header>
}
