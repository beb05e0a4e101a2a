# Statues Know Who's Watching

A stealth puzzle in HTML and SVG. Invisible ghosts stand in a pillared gallery, each staring one way.

1. **Statues.** Tap tiles to set out statues, and ring the bell. Those in a ghost's sight freeze, and the rest shuffle forward. Each leaves a clue on the floor.
2. **Ghosts.** Tap to mark a ghost, tap again to turn it, and drag to move it. The page draws what your marks would see, and flags the clues that they don't fit.
3. **Escape.** Draw a path to the door, and send the gilded statue along it. You get one try, and then the ghosts show themselves.

Escaping earns a star, finding every ghost as well earns two, and doing both within the room's par of bells earns three. There are eight rooms, with one to five ghosts, and each deals new galleries on request. Games are saved in the browser, and Share copies a link to the gallery that's on the screen. Help lists the keys.

It's written in Stet, whose pages are experimental. It has only been tried in Chromium.

    stet run --watch    # serves the page, and needs Node 22.15 or later
    stet test           # some of the tests need Chromium
    stet prove
    stet release        # writes site/dist, to be served at the top of a site

## The rules that it keeps

The brief leaves these open, so they're choices that the owner may want to change:

- A ghost sees a right-angled wedge of any length, including both edges and its own tile.
- Sight runs between the centers of tiles. A pillar is a circle three quarters of a tile wide, and nothing else blocks sight. Statues can walk onto a ghost's tile.
- "Forward" is one tile toward the door's wall. An unseen statue with something in its way shuffles to the edge of its tile, so that it isn't taken for a frozen one.
- The bell can be rung any number of times, but only while some statue is on an untested tile.
- The gilded statue only comes on for the escape, and ignores the bell. It walks along rows and columns, and won't set off until there's a mark for every ghost.

**Proved**

- At the bell, a statue freezes exactly when a ghost faces its starting tile and no pillar blocks the line. A frozen statue stays put, an unseen one with an empty tile ahead steps onto it, and no statue ends up in a pillar or on another statue.
- A pillar blocks a line in both directions or in neither. A ghost always sees its own tile, and never what's behind it. The exact shapes of wedges and shadows are only tested.
- Every clue is true, and marks that match the ghosts fit every clue.
- A game has exactly the number of ghosts that its room states, each on an open tile of its own.
- Every gallery has an unwatched route from its entrance to its door. The search for it isn't proved, so its answer is checked on every call.
- The player's path never skips a tile or enters a pillar. That too is checked on every call that extends it.
- A statue that has set off escapes exactly when no tile of its path is watched, and otherwise is caught on the first that is.
- Stars are given as described above, and recording a game never lowers a room's best.

**Only tested**

- Wedges and shadows agree with slow models that use angles and tiny steps, and the drawn beams light the centers of just the tiles that are seen.
- Building a gallery comes to an end, and no other ghosts of that number would watch the same tiles, so enough bells always settle the answer.
- Which moves are allowed, and that none changes a game that's over.
- What the page draws and says, its mouse, touch and keyboard input, links, saving, and two tabs at once.

**Neither.** Par is a judgment, and nothing shows that every gallery can be deduced within it. The sounds run in the tests, but nobody has listened to them. The ghosts are in the browser's storage, for anyone who wants to cheat.

## The code

| In site/src | |
|-|-|
| rules/ | Sight, galleries, moves and scoring, with their claims. It has no vars or views. |
| play.stet | The game that's on the screen, and saving it. |
| board/ | The SVG picture, and its input. |
| panel/ | The controls beside it. |

A link holds only a room and a seed, so a change to rules/builder.stet or rules/room.stet can change which gallery an old link opens.

The page uses Stet's look, icons, dialog, toasts, tabs and shortcuts. It leaves out extra/zoomable, since the board fits a phone and a drag already moves pieces; tooltips, since a finger can't hover and the legend is always there; and extra/undo, since a bell mustn't be taken back and the other planning moves are easy to reverse.
