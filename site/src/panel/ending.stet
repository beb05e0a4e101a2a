// How the game went, once the ghosts have shown themselves.
import icons { Icon }
import ../play
import ../rules/verdict
import ../sharing

pub view Ending() {
  live room = play.game.room
  live stars = verdict.stars(play.game)

  <div class="ending">
    <div role="status">
      <h3 tabindex="-1" autofocus>{headline(@stars)}</h3>
      if @stars == 0 {
        <p>"Your statue froze on {play.game.path[play.step].name()}."</p>
        <p>"The dashed gold line was a safe way out."</p>
      }
    </div>
    <ul>
      <Award is_won={@stars >= 1} text="Reach the door unseen"/>
      <Award
        is_won={@stars >= 2}
        text="…with every ghost found ({verdict.ghosts_found(play.game)} of {@room.ghosts})"
      />
      <Award
        is_won={@stars == 3}
        text="…in {@room.par} bells or fewer (you rang {play.game.bells})"
      />
    </ul>
    if @stars > 0 and @room.next() is some(next) {
      <button class="primary large" on.click={play.go_on_to(next)}>"On to {next.title}"</button>
    } else if @stars > 0 {
      <p>"That was the last room, and your statue is out under the stars."</p>
    }
    <button class.primary={@stars == 0} on.click={sharing.reshuffle()}>
      "Try a new gallery in this room"
    </button>
  </div>
}

table headline(stars: verdict.Stars) -> Str {
  0 => "Seen!"
  1 => "Out, with a little luck"
  2 => "Out, and never seen"
  3 => "A flawless escape"
}

view Award(is_won: Bool, text: Str) {
  <li class.won={is_won}>
    <span role="img" aria-label={if is_won { "Won" } else { "Missed" }}>
      <Icon name={icons.star}/>
    </span>
    {text}
  </li>
}
