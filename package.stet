stet 56 sha384:658c0ceddce032c2ec93ad0d6c2df790ca35b82e3f3ce2910de0543e517042ed50e513aa28f6096ac7d51be6bb79e9c1

// The sites that the page may load from or send to. It checks each address against this as it runs (stet doc NEEDS, Pages).
limits site
  may connect to self
  // A verdict gives the ghosts away, so the board and the planning controls can't ask for one.
  only site/src/play/walk, site/src/panel/ending, site/src/rules/progress may use site/src/rules/verdict.stet
  // Nor can they learn anything by ringing the bell in a copy of the game.
  only site/src/play/bell, site/src/rules/lemmas/moves may use site/src/rules/game.Game.ring
  only site/src/rules/lemmas/ may use site/src/rules/lemmas/moves.stet
  // Nor by scoring a copy, or by reading a game as it's saved.
  only site/src/saving may use site/src/rules/progress.Progress.entries_for_game
  only site/src/play/play may use site/src/saving.stet
  only site/src/rules/ may use json.encode
  only site/src/saving may use site/src/rules/entry.Entry.text
  only site/src/saving, site/src/sound may use Storage
  // Every sound goes through the Speaker port, where the tests can hear it.
  only site/src/speaker may use Media

ui site/
