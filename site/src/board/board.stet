// The picture of the gallery, in layers from the floor up.
import ../play/hints
import ../play/play
import ../play/undo
import ../play/walk
import ../rules/sight { Gaze, Ghost }
import ../rules/statues { Statue }
import ../rules/theory
import ./figures { Angel, ClueSign, ClueTag, FitBadge, FoundRing, SightDot }
import ./ghosts { Beam, Specter }
import ./hint_signs { HintSigns }
import ./layout { place }
import ./pointer
import ./scenery { Hall, Pillar }
import ./tiles { TileButtons }
import ./trail { LedStatue, RiskySteps, Stares, Trail }

pub view Board() {
  live floor = play.game.gallery.floor

  <div
    class="board room-{play.game.room.name} using-{play.tool.name} stage-{walk.stage.name}"
    style.--aspect={F64(layout.width(@floor)) / F64(layout.height(@floor))}
  >
    <svg
      viewBox={layout.view_box(@floor)}
      role="group"
      aria-label="The gallery"
      on.pointermove={pointer.move(event)}
      on.pointerup={pointer.release(event)}
      on.pointercancel={pointer.release(event)}
    >
      <g aria-hidden="true"><Layers/></g>
      <TileButtons/>
    </svg>
    if play.game.bells > 0 { <div class="blackout" key={play.game.bells}></div> }
  </div>
}

view Layers() {
  live floor = play.game.gallery.floor

  <Hall floor={@floor}/>
  if walk.truth is some(truth) { <TrueSight ghosts={truth.ghosts}/> } else { <SuspectedSight/> }
  <Clues/>
  <Trail/>
  if walk.stage == :planning { <Statues/> }
  for pillar in @floor.pillars key pillar.name() { <Pillar tile={pillar}/> }
  <Marks/>
  <HintSigns/>
  if walk.truth is some(truth) { <TrueGhosts ghosts={truth.ghosts}/> }
  <CoveredClues/>
  if play.tool == :escape or walk.stage != :planning { <LedStatue/> }
  if walk.stage == :planning {
    <RiskySteps/>
    if not play.game.marks.is_empty() { <Misfits/> }
  }
}

view Clues() {
  for clue in play.game.clues key clue.tile.name() {
    <g class="clue" class.watched={clue.is_watched} transform={place(clue.tile)}>
      <ClueSign is_watched={clue.is_watched}/>
    </g>
  }
}

view CoveredClues() {
  live ghosts = play.game.marks + match (walk.truth, hints.shown) {
    (some(truth), _) => truth.ghosts
    (_, some(:sure_ghost(ghost, _))) => [ghost]
    else => []
  }

  for clue in play.game.clues.filter(clue => @ghosts.any(it => it.tile == clue.tile))
      key clue.tile.name() {
    <g class="covered" transform={place(clue.tile)}><ClueTag is_watched={clue.is_watched}/></g>
  }
}

// The count of bells is in each key, so that every bell starts the animations afresh.
view Statues() {
  for statue in play.game.statues key "{statue.tile.name()} {statue.pose.name} {play.game.bells}" {
    <StandingStatue statue={statue}/>
  }
}

// One that Undo brought back doesn't act out its bell again.
view StandingStatue(statue: Statue) {
  var is_put_back = undo.has_just_happened

  <g
    class="statue pose-{statue.pose.name}"
    class.put-back={@is_put_back}
    transform={place(statue.tile)}
  >
    <g class="motion"><Angel pose={statue.pose}/></g>
  </g>
}

view SuspectedSight() {
  live floor = play.game.gallery.floor
  live untested = @floor.open_tiles().filter(tile => play.game.clue_at(tile) is none)

  for mark in play.game.marks key mark.tile.name() {
    <Beam ghost={mark} floor={@floor} is_current={is_current(mark)}/>
  }
  for tile in @untested.filter(tile => theory.is_suspected(play.game, tile)) key tile.name() {
    <g class="suspected" transform={place(tile)}><SightDot/></g>
  }
}

fn is_current(mark: Ghost) -> Bool { play.tool == :ghosts and mark == play.game.marks.last() }

view Marks() {
  for mark in play.game.marks key mark.tile.name() {
    <g class="mark" transform={place(mark.tile)}>
      if is_current(mark) {
        <circle class="current" r="46"/>
      }
      <Specter gaze={mark.gaze}/>
    </g>
  }
}

view Misfits() {
  for clue in play.game.clues key clue.tile.name() {
    <g class="misfit" transform={place(clue.tile)}>
      <g transform="translate(30 -30)"><FitBadge fit={theory.fit(play.game, clue)}/></g>
    </g>
  }
}

view TrueSight(ghosts: [Ghost]) {
  <g class="apparition">
    for ghost in ghosts key ghost.tile.name() {
      <Beam ghost={ghost} floor={play.game.gallery.floor} is_real={true}/>
    }
  </g>
}

view TrueGhosts(ghosts: [Ghost]) {
  <g class="apparition">
    <Stares ghosts={ghosts}/>
    for ghost in ghosts key ghost.tile.name() {
      <g class="true-ghost" transform={place(ghost.tile)}>
        if play.game.marks.has(ghost) { <g class="found"><FoundRing/></g> }
        <Specter gaze={ghost.gaze} is_real={true}/>
        if play.game.mark_at(ghost.tile) is some(mark) and mark != ghost {
          <g class="misjudged" transform="{aside(mark.gaze, ghost.gaze)} scale(0.62)">
            <Specter gaze={mark.gaze}/>
          </g>
        }
      </g>
    }
  </g>
}

// A mark steps out from behind its ghost to a corner that it faces, and that the ghost doesn't.
fn aside(mark: Gaze, ghost: Gaze) -> Text {
  x = if mark.dx != 0 { mark.dx } else if ghost.dx > 0 { -1 } else { 1 }
  y = if mark.dy != 0 { mark.dy } else if ghost.dy < 0 { 1 } else { -1 }
  "translate({38 * x} {30 * y})"
}
