// The picture of the gallery, in layers from the floor up.
import ../play
import ./figures { Angel, ClueSign }
import ./layout { place }
import ./scenery { Hall, Pillar }
import ./tiles { TileButtons }

pub view Board() {
  live floor = play.game.gallery.floor

  <div class="board" style.--aspect={F64(layout.width(@floor)) / F64(layout.height(@floor))}>
    <svg viewBox={layout.view_box(@floor)} role="group" aria-label="The gallery">
      <g aria-hidden="true">
        <Hall floor={@floor}/>
        <Clues/>
        for pillar in @floor.pillars key pillar.name() { <Pillar tile={pillar}/> }
        <Statues/>
      </g>
      <TileButtons/>
    </svg>
    if play.game.bells > 0 { <div class="blackout" key={play.game.bells}></div> }
  </div>
}

view Clues() {
  for clue in play.game.clues key clue.tile.name() {
    <g class="clue" class.watched={clue.is_watched} transform={place(clue.tile)}>
      <ClueSign is_watched={clue.is_watched}/>
    </g>
  }
}

// The count of bells is in each key, so that every bell starts the animations afresh.
view Statues() {
  for statue in play.game.statues key "{statue.tile.name()} {play.game.bells}" {
    <g class="statue pose-{statue.pose.name}" transform={place(statue.tile)}>
      <g class="motion"><Angel pose={statue.pose}/></g>
    </g>
  }
}
