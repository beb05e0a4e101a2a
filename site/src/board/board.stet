// The picture of the gallery, in layers from the floor up.
import ../play
import ./layout
import ./scenery { Hall, Pillar }

pub view Board() {
  live floor = play.game.gallery.floor

  <div class="board" style.--aspect={F64(layout.width(@floor)) / F64(layout.height(@floor))}>
    <svg viewBox={layout.view_box(@floor)} role="group" aria-label="The gallery">
      <g aria-hidden="true">
        <Hall floor={@floor}/>
        for pillar in @floor.pillars key pillar.name() { <Pillar tile={pillar}/> }
      </g>
    </svg>
  </div>
}
