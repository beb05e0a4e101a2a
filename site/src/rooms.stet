// The list of rooms to choose from, with the stars won in each.
import icons { Icon }
import widgets/dialog
import ./board/figures { Miniature }
import ./board/ghosts { Specter }
import ./play/play
import ./play/travel
import ./play/walk
import ./rules/room { Room }

pub view RoomsDialog(on.close) {
  <dialog.Dialog class="rooms" aria-label="Rooms" on.close={on.close()}>
    <h2>"The museum after dark"</h2>
    <p class="muted">
      "You have {walk.shown_progress.total_stars()} of {3 * Room.all.size} stars. Every room is open, and each keeps your game until you come back."
    </p>
    <div class="doors">
      for room in Room.all {
        <RoomButton
          room={room}
          on.choose={
            travel.enter(room)
            on.close()
          }
        />
      }
    </div>
    <footer><button on.click={on.close()}>"Close"</button></footer>
  </dialog.Dialog>
}

view RoomButton(room: Room, on.choose) {
  live stars = walk.shown_progress.stars_in(room)
  live gazes = room.gazes()

  <button
    class="plain door"
    aria-label="{room.title}, {room.ghosts.with_noun("ghost", "ghosts")}, {@stars} of 3 stars"
    aria-current={room == play.game.room}
    autofocus={room == play.game.room}
    on.click={on.choose()}
  >
    <span class="residents">
      for i in 0..room.ghosts {
        <Miniature><Specter gaze={@gazes[(3 * i + Int(room)) % @gazes.size]}/></Miniature>
      }
    </span>
    <strong>{room.title}</strong>
    <small>
      if room.has_diagonals() { "Diagonal gazes too" } else { "Straight gazes" }
    </small>
    <span class="stars">
      for i in 0..3 {
        <span class.earned={i < @stars}><Icon name={icons.star}/></span>
      }
    </span>
  </button>
}
