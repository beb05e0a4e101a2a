// How to play, with a picture that's worked out by the game's own rules.
import widgets/dialog
import widgets/shortcuts
import ./board/figures { Angel }
import ./board/ghosts { Beam, Specter }
import ./board/layout { place }
import ./board/scenery { Pillar }
import ./keys
import ./rules/floor { Floor }
import ./rules/sight { Ghost }
import ./rules/tile { Tile }

const ghost = Ghost { tile: Tile { x: 1, y: 1 }, gaze: :east }
const pillar = Tile { x: 4, y: 1 }
const corner = Tile { x: 0, y: 0 }
const alcove = Floor { columns: 7, rows: 3, pillars: [pillar], entrance: corner, door: corner }
const statues = [Tile { x: 0, y: 2 }, Tile { x: 3, y: 0 }, Tile { x: 5, y: 2 }, Tile { x: 6, y: 1 }]

pub view HelpDialog(on.close) {
  <dialog.Dialog class="help" aria-label="How to play" on.close={on.close()}>
    <h2 tabindex="-1" autofocus>"How to play"</h2>
    <Example/>
    <p>
      "Each ghost stands still, invisible, and stares one way. It sees a right-angled wedge, including the edges and its own tile. Only pillars block its view."
    </p>
    <ol>
      <li>
        <strong>"Set out statues and ring the bell."</strong>
        " Those that start in a ghost's sight freeze. The rest shuffle toward the door's wall."
      </li>
      <li>
        <strong>"Mark each ghost's tile and gaze."</strong>
        " Follow a wedge back to its tip, and let the pillars' shadows point the way."
      </li>
      <li>
        <strong>"Lead the gilded statue to the door."</strong>
        " If any tile of its path is watched, it freezes there for good."
      </li>
    </ol>
    <p>
      "Escaping earns a star. Find every ghost as well for a second, and keep your bells within par for a third."
    </p>
    <p>
      <strong>"Stuck? Press Hint, or H."</strong>
      " It points out a mark that's wrong, or else a ghost that the clues prove, or else some tiles to test. It knows only what your clues tell. Taking one gives up that game's third star, but hearing that your marks are certain is free."
    </p>
    <p>
      <strong>"Slipped? Press Undo, or U."</strong>
      " It puts the statues, marks and path back, a change at a time. Clues stay, and bells and hints still count."
    </p>
    <details>
      <summary>"Keyboard"</summary>
      <p>"On the floor, the arrow keys move from tile to tile, and Enter or Space taps one."</p>
      <shortcuts.Sheet commands={keys.commands}/>
    </details>
    <footer><button class="primary" on.click={on.close()}>"Back to the gallery"</button></footer>
  </dialog.Dialog>
}

// This uses the paints that the board defines.
view Example() {
  <svg
    viewBox="-50 -50 700 300"
    role="img"
    aria-label="Two statues are frozen in a ghost's sight. One behind the ghost and one behind a pillar are free."
  >
    <rect fill="url(#checkers)" x="-50" y="-50" width="700" height="300"/>
    <Beam ghost={ghost} floor={alcove} is_real={true}/>
    <Pillar tile={pillar}/>
    <g transform={place(ghost.tile)}><Specter gaze={ghost.gaze} is_real={true}/></g>
    for tile in statues key tile.name() {
      <g transform={place(tile)}>
        <Angel pose={if ghost.sees(tile, alcove.pillars) { :frozen } else { :waiting }}/>
      </g>
    }
  </svg>
}
