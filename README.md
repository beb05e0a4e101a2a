# Statues Know Who's Watching

A stealth puzzle in HTML and SVG. Invisible ghosts stand in a pillared gallery, each staring one way.

1. **Statues.** Tap tiles to set out statues, and ring the bell. Those in a ghost's sight freeze, and the rest shuffle forward. Each leaves a clue on the floor.
2. **Ghosts.** Tap to mark a ghost, tap again to turn it, and drag to move it. The page draws what your marks would see, and flags the clues that they don't fit.
3. **Escape.** Draw a path to the door, and send the gilded statue along it. You get one try, and then the ghosts show themselves. The ending lists them in words too, with what you made of each, and names any that saw the statue.

The page says for free whether your marks are certain and your path is sure to be safe. If you're stuck, Hint points out a wrong mark, names a ghost or picks tiles to test. If your finger slips, Undo puts the pieces back.

Escaping earns a star, finding every ghost as well earns two, and doing both within the room's par of bells, with no hint, earns three. There are eight rooms, with one to five ghosts, and each deals new galleries on request. Games are saved in the browser, and Share copies a link to the gallery that's on the screen. Help lists the keys.

It's written in Stet, whose pages are experimental. It has only been tried in Chromium.

    stet run --watch    # serves the page, and needs Node 22.15 or later
    stet test --scripts # some tests need Chromium, and those of colors need the flag
    stet prove
    stet release        # writes site/dist, to be served at the top of a site

## The rules that it keeps

The brief leaves these open:

- A ghost sees a right-angled wedge of any length, including both edges and its own tile.
- Sight runs between the centers of tiles. A pillar is a circle three quarters of a tile wide, and nothing else blocks sight. Statues can walk onto a ghost's tile.
- "Forward" is one tile toward the door's wall. An unseen statue with something in its way shuffles to the edge of its tile, so that it isn't taken for a frozen one.
- The bell can be rung any number of times, but only while some statue is on an untested tile.
- One press of the bell, single or double, costs one bell at most. For half a second after it rings, a press in that tab does nothing, even if it's let go later, unless a statue has been set out or moved in between. Picking one up doesn't count, and nor does Undo.
- The gilded statue only comes on for the escape, and ignores the bell. It walks along rows and columns, and won't set off until there's a mark for every ghost.
- Nothing that the page shows, says or plays tells of the ghosts or the outcome before the walk is over, beyond what the clues tell. So the list of rooms doesn't show a game's stars while its statue is walking.
- A reload or a second tab skips the walk, and goes straight to the ending.
- A reload opens the room that was last played in any tab.
- A gallery that's begun again from its link may earn three stars, even after a hint or once its ghosts have been shown.
- Choosing a room from the list never replaces a game, and shows the ending of one that's over. Choosing the room that's on the screen only closes the list, and any walk goes on. Going to another room ends the walk. "On to …" deals a new gallery if the next room's game is over.
- A link or New gallery asks before it replaces an unfinished game that has any statue, clue, mark or path, or in which a hint was taken. New gallery doesn't ask during the walk, or about a first visit's untouched statues.
- A tab that has missed another tab's save catches up at its next move in that room, and drops that move. Choosing that room from the list catches it up too.
- What a tab does in one room never undoes what another does in a different room, however close together they come. If two tabs change the same room's game at the same moment, either change may win, but no star is lost.
- Saves from earlier versions open whole, and are never written over. If a tab still has such a version open, its stars count, but its games only do in rooms that haven't been played in since.
- If the browser won't store a move, the page says so and goes on, and tries again at the next save.
- If the page sets aside any of a save as it opens, it says that some saved progress couldn't be read. The message stays until it's dismissed, and doesn't come back once a later move has been saved. A save that's cut short may lose its stars.
- A ghost that stands on a clue, whether it's a mark, a hint or real, holds the clue's sign. A faded statue shrinks to its tile's corner.
- Each gallery has one answer once every tile is tested, and needs a detour. A link always opens the same gallery.

**Taps and drags**

- A drag that begins on the path and goes from tile to neighboring tile adds only the tiles that it crosses, and going back rubs the path out. If it crosses a pillar, the path waits until the pointer is back on it or next to its end.
- A tap, the start of a drag that's off the path, and any tiles that a drag skips are joined up by a shortest way.
- A pinch zooms, and changes no piece, under any tool. A second finger, on the board or off it, ends any drag. Nothing follows either finger until all are lifted, and lifting them isn't a tap. Whatever the first finger dragged before the second landed stays, as one change.
- A mouse with no button down changes nothing. If the page has missed its release, any drag is then over, and the next click is an ordinary tap.
- A drag also ends at any other press, or if the tab shows another room or gallery, or takes up another tab's move.

**Answers, reports and hints**

An *answer* is the room's exact number of ghosts, on different open tiles, looking ways that the room allows. Together they see every watched clue, but no safe clue, nor the entrance or door tile. Nothing else counts. An open tile is *in doubt* if one answer sees it and another doesn't. *Reading order* is row by row from the door's wall, left to right.

- Once there are clues, and a mark for every ghost, marks that fit the clues are called certain if they're the only answer. Otherwise the page says that others would fit too, or that they see the entrance or the door. Fewer marks still only get "Every clue fits so far".
- A path that the player's clues and marks don't put in sight is called sure to be safe if no answer sees any tile of it. Otherwise the page adds how many of its tiles some answer sees.
- The ending says whether the clues had left one answer or several.
- Hint and the H key work under every tool until the statue sets off. They give the first of these that applies, in words and on the board:
  1. The first mark, in reading order, whose tile and gaze are in no answer.
  2. The first ghost, in reading order, that's in every answer and isn't marked. If the marks are all in use, the hint also says which to move: the first that isn't in every answer.
  3. If there are several answers, a tile in doubt for each of the room's statues, or all if there are fewer. Each in turn is the farthest, in rows plus columns, from its nearest clue, entrance, door or earlier pick. Ties, and the list, go by reading order.
  4. That the marks are certain.
- A hint changes no statue, clue, mark, path, count of bells or tool. It goes when the clues, marks or gallery change, in any tab, when the statue sets off, and at a reload. Choosing another mark as the current one isn't a change.
- A hint of kinds 1 to 3 gives up that game's third star, and the page asks first unless a hint or the bells have already lost it. Declining shows and costs nothing. That a hint was taken is saved with the game, and shown beside par and at the ending. Old saves open as unhinted.
- A tab that has fallen behind catches up before it gives a hint. If another tab changes the game while that question is open, accepting gives the hint for the game as it is then. If the gallery has been replaced, or its statue has set off, accepting does nothing.

**Undo**

The *pieces* are the statues, marks and path. A *change* is a tap, a whole drag, a key or a button that leaves them standing or looking otherwise. Choosing a tool or the current mark isn't one, and nor is a hint.

- Undo and the U key work under every tool until the statue sets off. They put the pieces back as they were before the last change, and then the one before, for up to 1,000 changes. There's no Redo. With nothing to undo, the button is disabled and the key does nothing.
- A bell is one change. Undo puts its statues back, but its clues stay and it's still counted.
- Undo brings up the tool for what it put back, and the mark that was current just before the change is current again. What it leaves is saved, like any move.
- A drag that ends where it began is no change, unless it took away a statue's pose. If a key changes the pieces during a drag, the drag so far, the key and the rest of the drag are a change each.
- Undo during a drag takes back the drag so far. An Undo that takes something back also ends a drag that's still held, under every tool. Nothing follows the pointer until it's pressed again, and letting go isn't a tap.
- Each tab has its own history. It's forgotten at a reload, when the tab shows another room or gallery, and when it takes up another tab's move.
- On a 390 by 800 phone, the first screen has Undo, Hint, the whole board and the tool's bell, compass or Set off button, in every room. Undo and Hint are beside the tabs there, and a hint's words are under the tool's controls. In the Cloister, a long hint may take a scroll.
- A statue that Undo brings back doesn't act out its bell again.

These must always hold:

- Whatever the page calls certain, sure, wrong or in doubt is so, and following hints always ends in the true ghosts.
- Hints and reports tell nothing that the clues don't. Two games that differ only in their ghosts get the same ones.
- A hinted game never earns three stars, and a star already won is never lost, unless its save is damaged.
- A star that's been won is never lost to another tab, and nor is another room's game.
- The pieces change only as the player's own taps, drags, keys and buttons say.
- One Undo takes back exactly one change, and the pieces stand and look just as they did before it.
- Undo never brings in anything from another room or gallery. It never takes back a clue, the count of bells, a hint or the one try.
- In the largest room, a hint or report takes under a second, and dragging stays smooth.

**Proved**

The proofs cover the game's rules, which are in rules/. They leave out these parts, which are only tested:

- The shapes of wedges and shadows, which the proofs take as the code has them.
- Turning a tap, drag or key into a move, and where that move puts a statue, a mark or the path.
- All that the page draws and says, and writing the save and reading it back.

*Ghosts and bells*

- A game has exactly the number of ghosts that its room states. Each has an open tile of its own, and looks a way that the room allows.
- Every gallery that the page builds has one answer once every tile is tested. No other ghosts of that number, or fewer, would watch the same tiles.
- A pillar blocks a line in both directions or in neither. A ghost always sees its own tile, and never what's behind it.
- Until the gilded statue sets off, the bell rings exactly when some statue is on an untested tile, and leaves a clue on each such tile.
- At the bell, a statue freezes exactly when a ghost faces its starting tile and no pillar blocks the line. A frozen statue stays put, an unseen one with an empty tile ahead steps onto it, and no statue ends up in a pillar or on another statue.
- Every clue is true. None is ever lost, and none comes without a bell being counted.

*Moves and Undo*

- No move shifts a ghost, and none changes a game whose statue has set off.
- A move with one tool never changes another tool's pieces, though Undo may change any.
- The move that takes the path one step adds no tile but that one, and does add it if it's open, next to the end and not on the path. That a drag to a neighboring tile makes that move is only tested.
- No move gives the ghosts away, beyond a bell's clues and the outcome of the walk. Two games that differ only in their ghosts get the same warnings, reports and hints.
- Undo restores exactly the earlier statues, poses, marks, current mark and path. Clues, bells and hints stay, and nothing comes in from another room or gallery.
- One Undo takes back the last change, and a second takes back the one before. Going further back is only tested.
- A drag that changed the pieces is taken back whole. A tap, key or button that left them as they were doesn't count as a change. That a drag that ends as it began doesn't count is only tested, as is when the page records changes, ends a drag and forgets its history.

*Reports and hints*

- The real ghosts are always an answer. The search for answers is right about whether there's one or several, and about which tiles some answer sees.
- Marks that match the ghosts fit every clue. Flagging the clues that wrong marks don't fit, and a path's risky steps, is only tested.
- Marks that are the only answer are the real ghosts, and no ghost sees a path that no answer sees. That the page says "certain" and "sure to be safe" in just those cases, and its count of the path's tiles, are only tested.
- Working out a hint always finishes. It gives the first kind that applies, with the first such mark or ghost in reading order. When it names a mark to move is only tested.
- A mark that a hint calls wrong isn't a real ghost, and a ghost that it names is one. Marks that it calls certain are exactly the real ghosts.
- The tiles that a hint says to test are in doubt and untested, and in a gallery that the page built there's at least one. How many it picks, and which, are only tested.

*The escape and the stars*

- The statue can set off exactly when there are as many marks as ghosts and the path ends at the door. It escapes exactly when no tile of its path is watched, and otherwise is caught on the first that is. That the walk stops there, and the ending names that tile, is only tested.
- The ending's list has each ghost once, in reading order. A ghost is found exactly when a mark has its tile and gaze, and "not marked" exactly when no mark has its tile. Otherwise the list gives the gaze of the mark that's there.
- The ghosts that are blamed for a catch are just those that see the tile where the statue froze.
- Escaping earns a star, finding every ghost as well earns two, and doing both within par with no hint earns three.
- Once a hint is counted, no move takes it back, and it costs that game only its third star. The same gallery, begun again from its link, is a new game with no hint. That the page counts each hint of kinds 1 to 3 is only tested.
- Saving a game never lowers its room's stars, and leaves the other rooms alone. A damaged save can still lose stars.
- However far behind a tab is, saving a game writes only that game, its stars and which room was last played. No write can replace other stars or another room's game, and a room has the most stars that any part of the save gives it. That the page stores just those parts is only tested.
- A save is refused exactly when the game that the tab finds saved isn't the one that it says it last saw. That the tab names the right one is only tested.
- Visiting a room leaves it with a game, and never replaces one that's been played or changes any stars. That the list of rooms does no more than visit is only tested.

The proofs about all moves cover those listed in rules/lemmas/moves.stet, so add any new move there.

**Checked by the compiler**

- Only rules/ can read a gallery's ghosts, its safe route or whether a tile is watched. Of the page's own modules, only play.stet and the ending can ask for the answer or the outcome. That they wait for the walk to end is only tested.
- That rules out a slip, and not a view that sets out to cheat. A game can be saved, so its ghosts can be written as JSON. The page's modules can't call `json.encode`, and only saving.stet can ask for a save's text, but that library's other writers aren't barred.
- Only speaker.stet can use the browser's audio, and the tests listen in its place.

**Checked as it runs**

- Every gallery has an unwatched route from its entrance to its door. The search for it isn't proved, so its answer is checked on every call, and it's proved that no gallery is made without a route that passes.
- The player's path never skips a tile or enters a pillar. That too is checked on every call that joins it up by a shortest way, and proved for every other move.
- A saved game is set aside if it has a false clue, the wrong number of ghosts, a gaze that its room doesn't allow or no safe route. Having one answer isn't checked again, and nor is where its marks stand.

**Only tested**

- Wedges and shadows agree with slow models that use angles and tiny steps, and the drawn beams light the centers of just the tiles that are seen.
- Building a gallery comes to an end, and each ghost watches at least four tiles that no other does.
- Heading straight for the door never works, in any room. It's proved that a built gallery's safe route is longer than a straight one, but that no safe route is shorter is only tested.
- 264 links, 33 for each room, still open the galleries in rules/shared_galleries.txt.
- The page keeps the ghosts secret. secrecy.tests makes the same moves in two Orangeries that have different ghosts, and compares their words, spoken labels, sounds, elements and a long list of attributes. It doesn't compare drags.
- Answers and hints agree with a slow model that lists every answer, in every room. Following hints from random clues and marks reaches the real ghosts.
- When a hint asks, stays and goes, in one tab and in two, and its words and signs.
- Undo agrees with a plain list of the earlier pieces, on random moves and drags, and goes back 1,000 changes. The tool that it brings up, and what it does with two tabs, a sleeping tab and full storage.
- Random drags, with a mouse and a finger, draw the same path as a model that has no search.
- Nothing changes after an Undo or a missed release until the next press, under every tool. The missed release is faked.
- Two fingers change nothing, under every tool, for five pairs of places on and off the board, and five ways to move and lift them. Touch is emulated, and that a pinch still zooms was only checked by hand.
- The phone's first screen, in every room and under every tool, and that Undo stays where it is as it changes the tool.
- Only footsteps play during a walk, and its outcome plays once, at its end. A walk that's left plays no more.
- Only a watched statue has the frozen figure, and a blocked one ends up ahead of where it stood.
- board/colors.tests reads the pixels of screenshots. A frozen statue is blue, and any other is marble or gold. The clues can be seen with every tool, during the walk, at the ending, in every room and on a phone, and also under a mark, a ghost or a faded statue. Marks, beams, warnings, hints, the path and the answer can be seen too, each in its own color. The current mark's beam stands out, and a mark with the wrong gaze shows beside its ghost.
- The bell's half second, with a mouse, a finger and each key, and the message about a save that can't be read.
- Where statues and marks may be put, and that a player's moves can win three stars in every room.
- The rest of what the page draws and says, its mouse, touch and keyboard input, links, saving, and two tabs at once.
- Two tabs that save at the same moment. races.tests has them do every pair of eleven things in different rooms, and each of those as the same room's game is won, with neither hearing of the other's writes.
- A game that's set aside leaves the stars and the other rooms' games, and its room goes back to any game that an earlier version saved there. If such a version's save isn't JSON of the right outline, all of it is set aside.

**Measured by hand.** In the Hall of Eyes, a hint took under 50 ms on random clues. It's slowest when nearly every clue is a watched one, and the worst that a hunt for such clues found took 0.7 s. That was the page's JavaScript on a desktop processor, and no phone was tried. A drag runs no search. With every tile tested and 1,000 changes in the history, a tap or an Undo took about 10 ms. No test fails if any of this gets slower.

**Not checked.** Par is a judgment, and nothing shows that every gallery can be deduced within it. The sounds run in the tests, but nobody has listened to them. Pixels are only sampled, in scenes that have come to rest, so the tests don't judge animations, scenery or the color of text. The ghosts are in the browser's storage, for anyone who wants to cheat.

## The code

| In site/src | |
|-|-|
| rules/ | Sight, galleries, moves and scoring, with their claims. It has no vars or views. |
| rules/evidence.stet, cover.stet, hint.stet | The answers that the clues allow, the search for them, and the hints. |
| rules/history.stet | The changes that Undo can take back. |
| rules/lemmas/ | The longer proofs, which never run. |
| play.stet | The game and the hint that are on the screen, the drag that's held, Undo, and when to save. |
| saving.stet, rules/entry.stet | The browser's storage, and the parts of a save, which each have their own key. |
| sound.stet, speaker.stet | The sounds, and the port that plays them. |
| board/ | The SVG picture, and its input. |
| panel/ | The controls beside it. |
| ../tools/screenshots.mjs | Reads screenshots for the tests of colors. |

A link holds only a room and a seed, so a change to rules/builder.stet or rules/room.stet can change which gallery an old link opens. A test fails if that happens to one of the recorded links.

The page uses Stet's look, icons, dialog, toasts, tabs, shortcuts and extra/undo. It leaves out extra/zoomable, since the board fits a phone and a drag already moves pieces; storage.records, since the first screen would have to wait for it to load; and tooltips, since a finger can't hover and the legend is always there.
