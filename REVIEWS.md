# Reviews

## 2027-01-08, after the Undo ticket

There are two bugs, both in dragging on the board. I saw each in the built page, in headless Chromium. Touch was emulated, and no real phone was tried.

### 1. A drag can draw the path over a tile that it never crossed

**Input.** Open `/?room=orangery&gallery=1`, and mark E5 and F3, both looking west. Under Escape, tap E7. Then press on the gilded statue at D7, and drag slowly through the middle of E7, E6, F6, G6, G5, G4, H4, H3, H2, H1, G1, F1 and E1.

**Right answer.** The path is the tiles that were dragged over, as the page says: "Tap or drag across tiles to draw the path". The same drag without the first tap gives that path, and "A flawless escape".

**What it did.** The path begins D7, **D6**, E6. E7 is dropped, though it was both tapped and dragged over, and the pointer never touched D6. The page flags D6 as watched, since the marks see it, and setting off ends in "Seen! Your statue froze on D6."

It happens with a mouse or a finger, when a drag starts one tile before the path's end, goes over the end and turns a corner. Not every corner does it. Along the safe ways of the eight rooms' first galleries, ten corners in five rooms did, and each put the path on a watched tile. A shorter case: on a first visit, tap D6 under Escape, and drag over E6, D6 and D5. The path is E6, E5, D5.

### 2. Pinching to zoom changes the pieces

**Input.** On a 390 by 800 touch screen, open `/?room=vestibule&gallery=1`. Under Escape, tap G6, G1 and D1, which draws the safe way. Put one finger on the middle of G3, and a second 10 pixels below the middle of G5. Spread them up and down, by 3 pixels each a frame.

**Right answer.** The page zooms, and the path stays. The board allows a pinch, and it's the only way to enlarge a phone's small tiles. A pinch isn't a tap or a drag, and no owner would want looking closer to edit the game.

**What it did.** The page zoomed, and the 11-tile path was cut back to E6, F6, G6. That was saved, and was still so after a reload. Of 25 pinches at random places near the board's middle, under Escape, 11 changed the path in the Vestibule and 14 in the Hall of Eyes.

The other tools do it too. In Orangery 1, with fingers on E2 and 12 pixels below the middle of E5, a mark on E5 moved to E6. In Vestibule 1, a frozen statue on B4 moved to A4 and thawed. Undo puts the piece back, if the player notices before a reload or a change of room.

### For the owner to decide

- **Should a gallery that's opened again be able to earn three stars?** In Vestibule 1, I took a hint that named the ghost, pressed New gallery, and opened Vestibule 1's link again. That earned three stars with no bells. README.md allows this once the ghosts have been shown, but it also gets round a hint's cost and par.
- **Should stars outlast a damaged save?** With the save's last five characters cut off, every star and game was gone. The page says that progress couldn't be read, as README.md describes, and offers no way back.
- **Should New gallery ask in two more cases?** During the walk it replaces the game at once, so the player never sees the ending, though the stars are kept. On a first visit it doesn't ask about the three statues that the page set out, though README.md says that it asks about any statue.

### Tried, with nothing found

- 100 random galleries, in all eight rooms, with about 12,000 random taps, drags and keys. Every clue agreed with a separate model of sight, and 1,285 Undos agreed with a list of the earlier pieces, current mark and tool.
- Following hints to the end of each of those games, which always gave the real ghosts and two stars. 478 of the hints had few enough answers to list them all, and matched that list word for word.
- Speed in the Hall of Eyes. The slowest of 300 new galleries took 31 ms, and the slowest hint on 900 sets of mostly watched clues took 92 ms.
- Two tabs, in one room and in two, and a gallery replaced while the hint's question was open. Full and blocked storage, damaged saves, and a reload during the walk.
- Links with negative, 64-bit, too large and broken numbers. Keys with a dialog open, with Caps Lock, and after the focused button had gone. Double clicks in dialogs.
- The phone's first screen in every room and under every tool, with a hint showing and 12 bells rung.

## 2027-01-08, a second look at the same code

There's one more bug, which is rare but loses saved work. I saw it in the release build, in headless Chromium. The two bugs above haven't been mended, and I didn't try them again.

### 3. A tab that's opening a link can wipe out what another tab has just saved

**Input.** On a first visit, mark F4 looking west, and draw the safe way through G6, G1 and D1. Open `/?room=crypt&gallery=5` in a second tab, and press Set off in the first while the second is starting up. I held the page's script back for 2 seconds, as a slow network would, and pressed 40 to 120 ms after it was sent. With the second tab's processor slowed four times, 100 to 400 ms did it.

**Right answer.** The walk ends in "A flawless escape", and the Vestibule keeps its three stars. The link is to another room. README.md says that "a star already won is never lost", and that saving a game "leaves the other rooms alone".

**What it did.** The first tab saved three stars. Then its walk stopped, and the Escape controls came back, with no message. After a reload the Vestibule had no stars, and its statue hadn't set off. That happened at all nine moments that I tried in those ranges, and at none outside them. A bell that's rung at such a moment is wiped out too, with its clues and its count.

**An easier way to see it.** Visit the Crypt and the Library from the list of rooms, and make no move. Then open `/?room=crypt&gallery=5` and `/?room=library&gallery=5` in two tabs at once, as a folder of bookmarks would. Each tab should show its link's gallery, since "a link always opens the same gallery". One ends up on its room's gallery 1, with no message, and its link is gone from the address bar. That happened in all 30 tries with the tabs up to 50 ms apart, in 4 of 10 at 100 ms, and in none of 20 at 200 ms or more.

### For the owner to decide

- **Should Undo end a drag that's still held?** On a first visit, under Escape, I dragged from E6 over F6 and G6 up to G2, pressed U, and moved on to G1. U cleared the path, as README.md says. The next step then drew E6, E5, E4, F4, F3, F2, G2, G1, as a tap on G2 would have, straight through the ghost.
- **Should a drag stop when no mouse button is down?** I pressed on D1, at the end of the safe way, and withheld the release. Just hovering over G4 then cut the path back to there, and that was saved. A context menu might swallow a release like that, but I could only fake it, so I don't count it as a bug.

### Tried, with nothing found

- 353 random games, in all eight rooms, played to their endings against a separate model. It agreed on the reports about marks and paths, the stars, the tile where the statue froze and the ghosts that saw it. "Certain", "sure to be safe" and the count of unsure tiles were compared wherever the model could list every answer, which was about nine games in ten.
- Each of those galleries had the right number of ghosts and a safe route, and needed a detour. With every tile tested, 317 had one answer, and the other 36 were too large for the model.
- 96 quick drags along the safe ways, at 8 and 15 tiles a second, with a mouse and an emulated finger. Some had rounded corners, or a processor slowed six times. No path left the tiles that were crossed.
- Hints on mostly watched clues in about 1,200 Halls of Eyes, and a hunt for slower clues and marks in six of the worst. The slowest took 232 ms.
- Back and Forward to a page that the browser had kept, after moves elsewhere, during a walk and with a question open. Storage that filled up and was then freed.
- Enter held down on the bell, Hint, New gallery and Undo. Escape on a link's question, H with the mouse held on a tile, and a right click during a press.
- A win and then a double click on "On to …", at 11 screen sizes from 320 by 568 to 1920 by 1000, including phones on their sides.
