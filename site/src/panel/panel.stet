// Everything beside the board: the room's facts, the controls and a key to the signs.
import icons { Icon }
import widgets/tabs
import ../play/play
import ../play/undo
import ../play/walk
import ../rules/tool { Tool }
import ../sharing
import ./bell { BellControls }
import ./ending { Ending }
import ./escape { EscapeControls }
import ./hinting { HintControls }
import ./legend { Legend }
import ./marks { MarkControls }

pub view Panel() {
  <aside>
    <Placard/>
    <section class="controls">
      match walk.stage {
        :planning => <div class="tools"><Tools/></div>
        :walking => <p class="hush" role="status">"Hold your breath…"</p>
        :revealed => <Ending key={play.game.room}/>
      }
    </section>
    <Legend/>
  </aside>
}

view Placard() {
  live room = play.game.room

  <section class="placard">
    <div class="top-line">
      <p class="eyebrow">"Room {Int(@room) + 1}"</p>
      <button class="ghost small" on.click={sharing.deal_new_gallery()}>
        <Icon name={icons.shuffle}/>"New gallery"
      </button>
      <button class="ghost small" on.click={sharing.copy_link()}>
        <Icon name={icons.link}/>"Share"
      </button>
    </div>
    <h2>{@room.title}</h2>
    <dl>
      <div><dt>"Ghosts"</dt><dd>"Exactly {@room.ghosts}"</dd></div>
      <div><dt>"Gazes"</dt><dd>"{@room.gazes().size} ways"</dd></div>
      <div>
        <dt>"Bells"</dt>
        <dd>
          "{play.game.bells} "
          <small>"/ par {@room.par}{if play.game.is_hinted { ", hint taken" } else { "" }}"</small>
        </dd>
      </div>
    </dl>
  </section>
}

view Tools() {
  <tabs.Tabs
    id="tools"
    aria-label="Tools"
    items={Tool.all}
    selected={play.tool}
    on.select={play.choose_tool(value)}
  >
    view label(tool) { "{Int(tool) + 1}. {tool.label}" }
  </tabs.Tabs>
  <tabs.Panel id="tools">
    match play.tool {
      :statues => <BellControls/>
      :ghosts => <MarkControls/>
      :escape => <EscapeControls/>
    }
  </tabs.Panel>
  <div class="aids">
    <button disabled={not undo.is_possible} on.click={undo.take_back()}>
      <Icon name={icons.undo_2}/>"Undo"
    </button>
    <HintControls/>
  </div>
}
