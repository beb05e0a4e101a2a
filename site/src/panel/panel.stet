// Everything beside the board: the room's facts, the controls and a key to the signs.
import ../board/figures { ClueSign, Miniature }
import ../play
import ./bell { BellControls }

pub view Panel() {
  <aside>
    <Placard/>
    <section class="controls"><BellControls/></section>
    <Legend/>
  </aside>
}

view Placard() {
  live room = play.game.room

  <section class="placard">
    <p class="eyebrow">"Room {Int(@room) + 1}"</p>
    <h2>{@room.title}</h2>
    <dl>
      <div><dt>"Ghosts"</dt><dd>"Exactly {@room.ghosts}"</dd></div>
      <div><dt>"Gazes"</dt><dd>"{@room.gazes().size} ways"</dd></div>
      <div><dt>"Bells"</dt><dd>"{play.game.bells} " <small>"/ par {@room.par}"</small></dd></div>
    </dl>
  </section>
}

view Legend() {
  <ul class="legend">
    <li>
      <Miniature><ClueSign is_watched={true}/></Miniature>"A statue froze here, so it's watched."
    </li>
    <li>
      <Miniature><ClueSign is_watched={false}/></Miniature>"A statue crept from here, so it's safe."
    </li>
  </ul>
}
