// The page's keyboard shortcuts. The keys that move around the floor are in board/tiles.stet.
import widgets/shortcuts { Command }
import ./play/bell
import ./play/hints
import ./play/moves
import ./play/play
import ./play/undo
import ./rules/tool { Tool }

pub type Shortcut = use(Tool) | ring | gather | turn | erase | undo | hint

pub live commands: List<Command<Shortcut>> = [
  Command { id: Shortcut.use(:statues), label: "Set out statues", keys: "1" },
  Command { id: Shortcut.use(:ghosts), label: "Mark ghosts", keys: "2" },
  Command { id: Shortcut.use(:escape), label: "Draw the path", keys: "3" },
  Command { id: Shortcut.ring, label: "Ring the bell", keys: "b" },
  Command { id: Shortcut.gather, label: "Gather the statues", keys: "g" },
  Command { id: Shortcut.turn, label: "Turn the current mark", keys: "r" },
  Command { id: Shortcut.erase, label: "Erase the current mark", keys: "x" },
  Command { id: Shortcut.undo, label: "Undo the last change", keys: "u" },
  Command { id: Shortcut.hint, label: "Ask for a hint", keys: "h" },
]

var listener = shortcuts.Listener()

pub fn press(event: KeyEvent) {
  shortcut = @listener.press(event, @commands) else return

  // A key that's held down would spend one bell after another.
  if event.repeat { return }
  if shortcut == :ring and bell.ring.running { return }
  play.choose_tool(tool_for(shortcut))
  match shortcut {
    :use(_) => return
    :ring => bell.ring()
    :gather => moves.make(it => it.gather_statues())
    :turn => moves.make(it => it.turn_mark())
    :erase => moves.make(it => it.erase_mark())
    :undo => undo.take_back()
    :hint => hints.ask()
  }
}

// Each shortcut brings up its tool, so that the player sees what it did. Undo finds its own.
fn tool_for(shortcut: Shortcut) -> Tool {
  match shortcut {
    :use(tool) => tool
    :ring | :gather => :statues
    :turn | :erase => :ghosts
    :undo | :hint => play.tool
  }
}
