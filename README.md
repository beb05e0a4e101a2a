# Statues Know Who's Watching

This is a stealth puzzle for the browser, for people who like to work things out. Invisible ghosts stand in a pillared gallery, each staring one way. Your statues only move when nobody sees them, so you ring a bell, see which ones freeze, and deduce where the ghosts are. Then you get one try at leading a gilded statue to the door unseen.

There are eight rooms, with one to five ghosts, and each deals new galleries on request. Games are saved in the browser, and Share copies a link to the gallery that's on the screen.

## Run it and play it

The page is HTML and SVG, written in Stet. With Stet and Node 22.15 or later, run this in the project's folder:

    stet run --watch

Open http://127.0.0.1:8080, in a private window if you've played before. You're in the Vestibule, which has one ghost, and three statues are already set out. Columns have letters, and rows have numbers.

1. Press **Ring the bell**. The statues on D3 and B4 freeze, so the ghost sees those tiles. The one on F2 creeps forward. Each leaves a clue on the floor.
2. A ghost on F4 that looks west would explain that. Tap F4 to set out a statue there, and ring again. It freezes too.
3. Choose **2. Ghosts**. Tap F4 to mark the ghost, and tap it again to turn the mark west. The page says "Your marks are certain."
4. Choose **3. Escape**, and tap G6, G1 and D1 to draw a path behind the ghost. The page says "This path is sure to be safe."
5. Press **Set off for the door**. The walk ends in "A flawless escape", with three stars.

You can also drag statues, marks and the path. Hint helps if you're stuck, Undo mends a slip, and Help lists the keys.

## What is proved and what is only tested

The proofs are about the game's logic, in site/src/rules, and hold for every input. All that the page draws, says, plays and stores is only tested, and so is how input becomes a move.

| Subject | What is proved | What is only tested |
|-|-|-|
| Galleries | Each that the page builds has its stated ghosts, and one answer once every tile is tested. | Building one ends, it needs a detour, and 264 recorded links still open the same ones. |
| The bell | Just the watched statues freeze, and every clue is true. | Wedges and shadows have the right shapes, which the proofs take from the code. |
| Moves | None shifts a ghost, loses a clue or gives a second try. | A statue, mark or path goes where the player meant. |
| Secrecy | Until the statue sets off, no move, warning, report or hint tells more than the clues do. | The page shows, says and plays the same in two galleries with different ghosts. |
| Reports and hints | The search for answers is exact, and each hint is true and of the first kind that applies. | The page words them rightly, picks the right tiles to test and mark to move, and counts each hint. Following hints reaches the ghosts. |
| Undo | It restores just the pieces, takes back the last two changes in turn, and takes back a drag whole. | It goes further back, and the page records changes and ends drags when it should. |
| The ending | The escape, the catch, the list of ghosts and the stars follow the rules. | The walk and the ending show them, and no sooner than they should. |
| Saves | No write lowers a star or replaces another room's game, and a save is refused unless it names the game that it replaces. | The page writes and reads back just those parts, even with two tabs, full storage or an old or damaged save. |

Three things are checked on every call instead: that a gallery's safe route is safe, that a path which the page joins up is unbroken, and that a saved game keeps the rules. The compiler checks that, outside rules/, only the walk and the ending can ask for the ghosts or the outcome. That stops a slip, but not a view that sets out to cheat.

To check it all, run these. The tests need Chromium.

    stet prove --thorough
    stet test --thorough --scripts

### Limits

- Stet's pages are experimental, and this one has only been tried in Chromium. Touch is emulated and a missed release is faked. No real phone was tried, and that a pinch zooms was only checked by hand.
- No test fails if the page gets slower. On a desktop, a hint in the Hall of Eyes took under 50 ms on random clues, and 0.7 s on the worst that were found. A tap, an Undo or a step of a drag took under 10 ms.
- Par is a judgment, and nothing shows that every gallery can be deduced within it.
- Nobody has listened to the sounds. The tests sample pixels only in scenes at rest, so they don't judge animations, scenery or the color of text. The tests of secrecy don't compare drags.
- A saved game isn't checked again for having one answer, or for where its marks stand. Its ghosts are in the browser's storage, for anyone who wants to cheat.

## The rules

An *answer* is the room's exact number of ghosts, on different open tiles, looking ways that the room allows. Together they see every watched clue, but no safe clue, nor the entrance or door tile. An open tile is *in doubt* if one answer sees it and another doesn't. *Reading order* is row by row from the door's wall, left to right. The *pieces* are the statues, marks and path.

### What must always hold

1. A statue freezes exactly when a ghost faces its starting tile and no pillar blocks the line.
2. A gallery has exactly the number of ghosts that its room states, and an unwatched route to the door. No move shifts a ghost.
3. Every clue is true. None is ever lost, and none comes without a bell being counted.
4. Until the walk is over, nothing that the page shows, says or plays tells more of the ghosts or the outcome than the clues do. That includes hints, reports and the stars in the list of rooms.
5. Whatever the page calls certain, sure, wrong or in doubt is so, and following hints always ends in the true ghosts.
6. A hinted game never earns three stars.
7. A star that's been won is never lost, whatever any tab does, unless its save is damaged. What a tab does in one room never undoes what another does in a different room, however close together they come.
8. The pieces change only as the player's own taps, drags, keys and buttons say, and not at all once the statue has set off.
9. One Undo takes back exactly one change, and the pieces stand and look just as they did before it. It never brings in anything from another room or gallery, and never takes back a clue, the count of bells, a hint or the one try.
10. In the largest room, a hint or report takes under a second, and dragging stays smooth.

### Galleries and the bell

A ghost sees a right-angled wedge of any length, including both edges and its own tile. Sight runs between the centers of tiles. A pillar is a circle three quarters of a tile wide, and nothing else blocks sight.

The real ghosts are always an answer. Once every tile is tested they're the only one, and no smaller number of ghosts would watch the same tiles. Each ghost watches at least four tiles that no other does, and heading straight for the door never works.

The bell can be rung any number of times, but only while some statue is on an untested tile, and it leaves a clue on each such tile. An unseen statue steps one tile toward the door's wall, even onto a ghost's tile. If the wall, a pillar or another statue is in its way, it shuffles to the edge of its tile, so that it isn't taken for a frozen one.

One press of the bell, single or double, costs one bell at most. For half a second after it rings, a press in that tab does nothing, even if it's let go later, unless a statue has been set out or moved in between. Picking one up doesn't count, and nor does Undo.

### The escape and the stars

The gilded statue only comes on for the escape, and ignores the bell. Its path runs along rows and columns, and never skips a tile or enters a pillar. It won't set off until there's a mark for every ghost and its path ends at the door. It's caught on the first watched tile, if there is one. Only footsteps play on the way, and the outcome plays once, at the end. Leaving the room ends the walk and its sounds, and a reload or a second tab goes straight to the ending.

The ending shows the ghosts, and lists them in reading order with what the player made of each. It names any that saw the statue, and says whether the clues had left one answer or several. A ghost is found if a mark has both its tile and its gaze. Escaping earns a star, finding every ghost as well earns two, and doing both within the room's par of bells earns three.

### Reports and hints

The page draws what the marks would see, and flags the clues that they don't fit and the path's risky steps. Its reports are free.

Once there are clues, and a mark for every ghost, marks that fit the clues are called certain if they're the only answer. Otherwise the page says that others would fit too, or that they see the entrance or the door. Fewer marks only get "Every clue fits so far". A path that the player's clues and marks don't put in sight is called sure to be safe if no answer sees any of it. Otherwise the page adds how many of its tiles some answer sees.

Hint and the H key work under every tool until the statue sets off. They give the first of these that applies, in words and on the board:

1. They point out the first mark, in reading order, whose tile and gaze are in no answer.
2. They name the first ghost, in reading order, that's in every answer and isn't marked. If the marks are all in use, they also say to move the first that isn't in every answer.
3. If there are several answers, they pick a tile in doubt for each of the room's statues, or all if there are fewer. Each in turn is the farthest, in rows plus columns, from its nearest clue, entrance, door or earlier pick. Ties, and the list, go by reading order.
4. They say that the marks are certain.

The first three kinds make the game a hinted one, which costs only its third star. The page asks first, unless a hint or the bells have already lost that star, and declining shows and costs nothing. That a hint was taken is saved with the game, and shown beside par and at the ending.

A hint changes no piece, clue, count of bells or tool. It goes when the clues, marks or gallery change in any tab, when the statue sets off, and at a reload. Choosing another mark as the current one doesn't take it away.

### Taps and drags

Each tool changes only its own pieces. A drag that begins on the path and goes from tile to neighboring tile adds only the tiles that it crosses, and going back rubs the path out. If it crosses a pillar, the path waits until the pointer is back on it or next to its end. A tap, the start of a drag that's off the path, and any tiles that a drag skips are joined up by a shortest way.

A drag ends when it's let go, and also when any of these happens:

- There's another press, or a second finger lands, on the board or off it. So a pinch zooms and changes no piece, and neither finger counts until all are lifted.
- Undo takes something back, which is the drag so far if that has changed the pieces.
- The mouse moves with no button down, because the page has missed its release.
- The tab shows another room or gallery, or takes up another tab's move.

Of these, only Undo puts back what the drag has moved. After any of them, nothing follows the pointer until it's pressed again, letting go isn't a tap, and the next click is an ordinary one.

### Undo

A *change* is a tap, a whole drag, a key or a button that leaves the pieces standing or looking otherwise. A bell is one, but choosing a tool or the current mark isn't, and nor is a hint. A drag that ends where it began is no change, unless it took away a statue's pose. If a key changes the pieces during a drag, the drag so far, the key and the rest of the drag are a change each.

Undo and the U key work under every tool until the statue sets off, and go back up to 1,000 changes. There's no Redo. With nothing to undo, the button is disabled and the key does nothing. Undo brings up the tool for what it put back, and the mark that was current just before the change is current again. What it leaves is saved, like any move.

Each tab has its own history. It's forgotten at a reload, when the tab shows another room or gallery, and when it takes up another tab's move.

### Rooms and links

Each room keeps its own game. Choosing a room from the list never replaces a game, and shows the ending of one that's over. Choosing the room that's on the screen only closes the list, and any walk goes on. "On to …" deals a new gallery if the next room's game is over.

A link always opens the same gallery. One that's begun again from its link is a new game, which may earn three stars even after a hint or once its ghosts have been shown. A link or New gallery asks before it replaces an unfinished game that has any statue, clue, mark, path or hint. New gallery doesn't ask during the walk, or about a first visit's untouched statues.

### Saves and other tabs

A reload opens the room that was last played in any tab. If the browser won't store a move, the page says so and goes on, and tries again at the next save.

Tabs in the same room share its game, and if two change it at the same moment, either change may win. A tab that has missed another's save catches up at its next move in that room, and drops that move. It also catches up when that room is chosen from the list, and before it gives a hint. If another tab changes the game while the hint's question is open, accepting gives the hint for the game as it is then. If the gallery has been replaced, or its statue has set off, accepting does nothing.

Saves from earlier versions open whole, and are never written over. Their games are unhinted unless they say otherwise. If a tab still has such a version open, its stars count, but its games only do in rooms that haven't been played in since.

A saved game is set aside if it can't be read, or has a false clue, the wrong number of ghosts, a gaze that its room doesn't allow or no safe route. That leaves the stars and the other rooms alone, and its room goes back to any game that an earlier version saved there. If such a version's save isn't JSON of the right outline, as when it's cut short, all of it is set aside. Whenever the page sets something aside as it opens, it says that some saved progress couldn't be read. The message stays until it's dismissed, and doesn't come back once a later move has been saved.

### How it looks

A frozen statue is blue, and any other is marble or gold. One that Undo brings back doesn't act out its bell again. Marks, beams, warnings, hints, the path and the real ghosts each have their own color, the current mark's beam stands out, and a mark with the wrong gaze shows beside its ghost at the ending. Clues can always be seen: a ghost that stands on one, whether it's a mark, a hint or real, holds the clue's sign, and a faded statue shrinks to its tile's corner.

On a 390 by 800 phone, the first screen has Undo, Hint, the whole board and the tool's bell, compass or Set off button, in every room. Undo and Hint are beside the tabs there, and a hint's words are under the tool's controls. In the Cloister, a long hint may take a scroll. Undo stays where it is as it changes the tool.

## The code

| In site/src | What it holds |
|-|-|
| rules/ | Sight, galleries, moves, drags, history and scoring are here with their claims. It has no vars or views. |
| rules/evidence, cover, hint | These find the answers that the clues allow, and choose hints. |
| rules/builder, deduction | These deal a gallery, and check that it has one answer. |
| rules/progress, entry, old_save | These are what's kept between visits, the parts that it's saved in, and the reader of earlier versions' saves. |
| rules/lemmas/ | The longer proofs are here, and never run. |
| play/play | It has the game and tool on the screen, and keeps them in step with other tabs. |
| play/moves, gesture, undo | A tap, key or button calls `moves.make`. gesture has the press or drag that's held, and undo has the history. |
| play/bell, walk, hints, answers, travel | These run the bell, the walk, hints, the search behind the reports, and going from room to room. |
| board/, panel/ | These draw the SVG picture, and the controls beside it. |
| app, rooms, help, keys, sharing | These are the frame, its dialogs, the shortcuts, and links and New gallery. |
| saving | It's the only module that reads or writes the save in the browser. |
| sound, speaker | These are the sounds, and the only port that plays them. |

Tests sit beside what they test. The page's tests share driver.tests, and those of pointer input share board/hand.tests. The tests of colors read screenshots with site/tools/screenshots.mjs. package.stet lists which modules may learn the ghosts, or use storage and audio.

The proofs about all moves cover those listed in rules/lemmas/moves.stet, so add any new move there. A link holds only a room and a seed, so a change to rules/builder.stet or rules/room.stet can change which gallery an old link opens. A test fails if that happens to one in rules/shared_galleries.txt.

The page uses Stet's look, icons, dialog, toasts, tabs, shortcuts and extra/undo. It leaves out extra/zoomable, since the board fits a phone and a drag already moves pieces; storage.records, since the first screen would have to wait for it to load; and tooltips, since a finger can't hover and the legend is always there.
