// How the game went, once the ghosts have shown themselves.
import icons { Icon }
import ../play/answers
import ../play/play
import ../play/travel
import ../play/walk
import ../rules/sight { Ghost }
import ../rules/verdict { Finding }
import ../sharing

pub view Ending() {
  live room = play.game.room
  live stars = verdict.stars(play.game)
  live unaided = if play.game.is_hinted { ", with no hint (a hint was taken)" } else { "" }

  <div class="ending">
    <div role="status">
      <h3 tabindex="-1" autofocus>{headline(@stars)}</h3>
      if @stars == 0 {
        <p>"Your statue froze on {play.game.path[walk.step].name()}."</p>
        <p>"It was seen by {name_ghosts(verdict.witnesses(play.game))}."</p>
        <p>"The dashed gold line was a safe way out."</p>
      }
    </div>
    <ul>
      <Award is_won={@stars >= 1} text="Reach the door unseen"/>
      <Award
        is_won={@stars >= 2}
        text="…with every ghost found ({verdict.ghosts_found(play.game)} of {@room.ghosts})"
      />
      <Award
        is_won={@stars == 3}
        text="…in {@room.par} bells or fewer (you rang {play.game.bells}){@unaided}"
      />
    </ul>
    <p class="certainty">
      "The clues had left {if answers.has_one_answer { "one answer" } else { "several answers" }}."
    </p>
    <RollCall/>
    if @stars > 0 and @room.next() is some(next) {
      <button class="primary large" on.click={travel.go_on_to(next)}>"On to {next.title}"</button>
    } else if @stars > 0 {
      <p>"That was the last room, and your statue is out under the stars."</p>
    }
    <button class.primary={@stars == 0} on.click={sharing.deal_new_gallery()}>
      "Try a new gallery in this room"
    </button>
  </div>
}

table headline(stars: verdict.Stars) -> Str {
  0 => "Seen!"
  1 => "Out, but not every ghost was found"
  2 => "Out, and never seen"
  3 => "A flawless escape"
}

fn name_ghosts(ghosts: [Ghost]) -> Text {
  var tiles = ghosts.map(ghost => ghost.tile.name())
  last = tiles.pop() else panic("a statue only freezes if a ghost sees it")
  if tiles.is_empty() {
    "the ghost on {last}"
  } else {
    "the ghosts on {tiles.join(", ")} and {last}"
  }
}

// The board only draws the ghosts, which tells a screen reader nothing.
view RollCall() {
  <div>
    <h4 id="roll-call">"Where the ghosts were"</h4>
    <ol aria-labelledby="roll-call">
      for ghost in verdict.roll_call(play.game) key ghost.tile.name() {
        <li>
          <strong>"{ghost.tile.name()}, looking {ghost.gaze.name}:"</strong>
          " {describe(verdict.finding(play.game, ghost))}"
        </li>
      }
    </ol>
  </div>
}

fn describe(finding: Finding) -> Text {
  match finding {
    :found => "found"
    :misjudged(gaze) => "you marked it looking {gaze.name}"
    :unmarked => "not marked"
  }
}

view Award(is_won: Bool, text: Str) {
  <li class.won={is_won}>
    <span role="img" aria-label={if is_won { "Won" } else { "Missed" }}>
      <Icon name={icons.star}/>
    </span>
    {text}
  </li>
}
