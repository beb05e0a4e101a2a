// The signs that put a hint on the floor.
import ../play/hints
import ../play/play
import ../rules/sight { Gaze }
import ./figures { Tick, beside_arrows }
import ./ghosts { Specter }
import ./layout { place }

pub view HintSigns() {
  match hints.shown {
    none => {}
    some(:wrong_mark(mark)) => <g class="hinted" transform={place(mark.tile)}><WrongSign/></g>
    some(:sure_ghost(ghost, _)) => <g class="hinted" transform={place(ghost.tile)}>
      <SureSign gaze={ghost.gaze}/>
    </g>
    some(:tiles_to_test(tiles)) => for tile in tiles key tile.name() {
      <g class="hinted" transform={place(tile)}><TestSign/></g>
    }
    some(:certain) => for mark in play.game.marks key mark.tile.name() {
      <g class="hinted" transform={place(mark.tile)}>
        <g transform={beside_arrows}><CertainSign/></g>
      </g>
    }
  }
}

// It keeps to the tile's corners, where a statue doesn't cover it.
pub view TestSign() {
  <path
    class="to-test"
    d="M -43 -20 v -23 h 23 M 20 -43 h 23 v 23 M 43 20 v 23 h -23 M -20 43 h -23 v -23"
  />
}

pub view WrongSign() {
  <path class="wrong" d="M -36 -36 L 36 36 M 36 -36 L -36 36"/>
}

pub view SureSign(gaze: Gaze) { <g class="sure"><Specter gaze={gaze}/></g> }

pub view CertainSign() { <g class="certain"><Tick/></g> }
