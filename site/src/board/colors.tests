// What the player sees once the style sheets have had their say. These tests read the pixels of
// screenshots, which takes a helper program, so they only run with `stet test --scripts`.
import test_tabs { BoundingBox, BrowserTab, TestColor, css, open_blank_tab, wait }
import ../driver { tap, tile_selector }
import ../rules/floor { Floor }
import ../rules/game { Game }
import ../rules/helpers { at }
import ../rules/room { Room }
import ../rules/tile { Tile }

port Screenshots {
  load(name: Str)

  // A pixel of the screenshot that was loaded last.
  pixel(x: Int, y: Int) -> TestColor
}

with test_tabs, Screenshots = process("../../tools/screenshots.mjs")

// The colors that a player can tell apart, however dim they are.
type Tint = marble | red | gold | green | blue | violet

fn tint_of(color: TestColor) -> Tint {
  (r, g, b) = (color.r, color.g, color.b)
  (low, high) = (min(r, min(g, b)), max(r, max(g, b)))
  if 8 * (high - low) < high { return :marble }
  if high == r {
    return if 4 * (g - low) > high - low { :gold } else { :red }
  }

  if high == g { return :green }
  if g > r { :blue } else { :violet }
}

fn brightness(color: TestColor) -> Int { (color.r + color.g + color.b) / 3 }

// Hundredths of a tile, from its center.
type Spot = (F64, F64)

// A sign can be seen if all its `spots` have its tint, and are clearly brighter than the `ground`.
data Sign { tint: Tint, spots: List<Spot>, ground: Spot = (40.0, 25.0) }

const least_contrast = 35

const eye = Sign {
  tint: :blue,
  spots: [(0.0, 0.0), (0.0, -11.5), (0.0, 11.5)],
  ground: (12.0, 0.0),
}

const footprints = Sign { tint: :gold, spots: [(-10.0, 0.0), (10.0, -12.0)], ground: (0.0, -4.0) }

// Its robe and its wings. One that's blocked stands a little ahead of the others.
fn statue(tint: Tint, ahead: F64 = 0.0) -> Sign {
  Sign { tint, spots: [(4.5, 15.0 - ahead), (-24.0, -14.0 - ahead), (24.0, -14.0 - ahead)] }
}

const pixel_ratio = 2.0

table Screen | width: Int | height: Int | has_motion: Bool {
  desktop    | 1280       | 800         | true
  still      | 1280       | 800         | false
  phone      | 390        | 1000        | true
}

fn open_on(screen: Screen, address: Str) -> BrowserTab {
  tab = open_blank_tab()
  tab.resize(screen.width, screen.height, pixel_ratio: pixel_ratio)
  tab.set_reduced_motion(not screen.has_motion)
  tab.visit(address)
  tab
}

// `first_tile` is where A1 is.
data Picture { floor: Floor, first_tile: BoundingBox }

// The figures have stopped after the usual wait. Tests run side by side, so each picture needs a
// name of its own.
fn look(tab: BrowserTab, name: Str, after: Duration = 1500ms) -> Picture {
  wait(after)
  tab.screenshot(name)
  Screenshots.load(name)
  game = driver.saved_game(tab) else panic("a move was made")
  Picture { floor: game.gallery.floor, first_tile: tab.bounding_box(css(tile_selector("A1"))) }
}

fn Picture.color(self, tile: Tile, spot: Spot) -> TestColor {
  x = @first_tile.x + @first_tile.width * (F64(tile.x) + 0.5 + spot.0 / 100.0)
  y = @first_tile.y + @first_tile.height * (F64(tile.y) + 0.5 + spot.1 / 100.0)
  [some(across), some(down)] =
    [x, y].map(it => (it * pixel_ratio).floor().to_int()) else panic("a tile has a size")
  Screenshots.pixel(across, down)
}

fn Picture.shows(self, sign: Sign, tile: Tile) -> Bool {
  ground = brightness(@color(tile, sign.ground))
  sign.spots.all(spot => {
    color = @color(tile, spot)
    tint_of(color) == sign.tint and brightness(color) >= ground + least_contrast
  })
}

// The names of the tiles on which the sign can be seen, row by row.
fn Picture.tiles_with(self, sign: Sign) -> Text {
  @floor.open_tiles().filter(tile => @shows(sign, tile)).map(tile => tile.name()).join(" ")
}

test "after the first bell, the watched statues are blue, and every clue can be seen" {
  set_time_limit(120s)
  screen = each(Screen.all)
  tab = open_on(screen, "/")
  tab.click("Ring the bell")
  rung = look(tab, "rung-{screen.name}")
  expect rung.tiles_with(statue(:blue)) == "D3 B4" and rung.tiles_with(statue(:marble)) == "F1"
  expect rung.tiles_with(footprints) == "F2"

  tab.click("Gather")
  gathered = look(tab, "gathered-{screen.name}")
  expect gathered.tiles_with(eye) == "D3 B4" and gathered.tiles_with(footprints) == "F2"
}

test "a statue is only blue if it was watched at the bell, and hasn't been moved since" {
  set_time_limit(120s)
  tab = open_on(:desktop, "/")

  // The wall blocks A1, and F2 creeps. C6 is set out after the bell, though it's watched.
  tap(tab, "A1")
  tab.click("Ring the bell")
  tap(tab, "D3 D3 C6")
  picture = look(tab, "poses")
  expect picture.tiles_with(statue(:blue)) == "B4"
  expect picture.tiles_with(statue(:marble)) == "F1 D3 C6"
  expect picture.shows(statue(:marble, ahead: 22.0), at("A1"))
}

test "the gilded statue is gold until it's caught, and then it's blue" {
  set_time_limit(120s)
  tab = open_on(:still, "/")
  driver.plan_vestibule_1(tab, "E4 D4 D1")
  tab.click("Set off for the door")
  expect look(tab, "about-to-freeze", after: 450ms).tiles_with(statue(:gold)) == "E5"
  expect look(tab, "caught").shows(statue(:blue), at("E5"))
}

test "the clues can be seen with every tool, during the walk and at the ending" {
  set_time_limit(120s)
  tab = open_on(:desktop, "/")
  tab.click("Ring the bell")
  tab.click("Gather")
  driver.plan_vestibule_1(tab, "G6 G1 D1")
  for i, control in ["1. Statues", "2. Ghosts", "3. Escape", "Set off for the door"] {
    tab.click(control)
    picture = look(tab, "clues-{i}")
    expect (control, picture.tiles_with(eye), picture.tiles_with(footprints))
      == (control, "D3 B4", "F2")
  }

  ending = look(tab, "clues-at-the-ending", after: 4s)
  expect ending.tiles_with(eye) == "D3 B4" and ending.tiles_with(footprints) == "F2"
}

test "the clues can be seen on every room's floor" {
  set_time_limit(240s)
  place = each(Room.all)
  truth = helpers.peek(Game(place, 1))
  (watched, safe) = (truth.ghosts[0].tile.name(), truth.safe_route[1].name())
  tab = open_on(:desktop, "/?room={place.name}&gallery=1")
  tap(tab, "{watched} {safe}")
  tab.click("Ring the bell")
  tab.click("Gather")
  picture = look(tab, "floor-{place.name}")
  expect picture.tiles_with(eye) == watched and picture.tiles_with(footprints) == safe
}

// Its sheet, below the eyes and between them. A real one bobs up and down.
fn specter(tint: Tint) -> Sign {
  Sign { tint, spots: [(-15.0, 12.0), (15.0, 12.0), (0.0, -25.0)], ground: (-44.0, -30.0) }
}

fn ring_of(tint: Tint, radius: F64) -> Sign {
  slant = radius / 2.0.sqrt()
  Sign { tint, spots: [(-slant, slant), (slant, slant)], ground: (slant + 7.0, slant + 7.0) }
}

fn badge(tint: Tint) -> Sign { Sign { tint, spots: [(19.0, -30.0), (41.0, -30.0)] } }

fn tick(tint: Tint) -> Sign {
  Sign { tint, spots: [(44.0, -28.0), (56.0, -13.0)], ground: (62.0, 10.0) }
}

const sight_dot = Sign { tint: :violet, spots: [(-4.0, 0.0), (4.0, 0.0)], ground: (14.0, 0.0) }

// The path, where it leaves a tile for the one to its north.
fn trail(tint: Tint) -> Sign {
  Sign { tint, spots: [(0.0, -40.0), (0.0, -48.0)], ground: (12.0, -40.0) }
}

// Whether a dotted line runs between these points, which are in tiles from A1.
fn Picture.shows_dots(self, tint: Tint, from: Spot, to: Spot) -> Bool {
  List.filled_by(20, i => F64(i) / 20.0).any(part => {
    (x, y) = (100.0 * (from.0 + part * (to.0 - from.0)), 100.0 * (from.1 + part * (to.1 - from.1)))
    @shows(Sign { tint, spots: [(x, y)], ground: (x + 10.0, y + 10.0) }, at("A1"))
  })
}

// Whether a beam makes one tile brighter than another, which is as dark without it.
fn Picture.is_lit(self, tint: Tint, name: Str, unlit: Str) -> Bool {
  (light, dark) = (@color(at(name), (20.0, 20.0)), @color(at(unlit), (20.0, 20.0)))
  tint_of(light) == tint and brightness(light) >= brightness(dark) + least_contrast
}

test "marks, warnings, the path and the truth can all be seen, each in its own color" {
  set_time_limit(120s)
  screen = each(Screen.desktop, Screen.phone)
  tab = open_on(screen, "/")
  tab.click("Gather")
  tap(tab, "A4 D3 G6")
  for control in ["Ring the bell", "Gather", "2. Ghosts"] { tab.click(control) }
  tap(tab, "F4")
  wrong = look(tab, "wrong-mark-{screen.name}")
  expect wrong.tiles_with(specter(:violet)) == "F4" and wrong.tiles_with(sight_dot) == "E5 G5 D6"
  expect wrong.tiles_with(badge(:blue)) == "D3 A4" and wrong.tiles_with(badge(:red)) == "G6"
  expect wrong.shows(ring_of(:gold, 36.0), at("E6"))

  tap(tab, "F4")
  driver.draw_path(tab, "E4 D4 D1")
  risky = look(tab, "risky-path-{screen.name}")
  expect risky.is_lit(:violet, "C4", "C2")
  expect risky.tiles_with(ring_of(:red, 30.0)) == "D3 D4 E4 E5"
  expect ["E5", "D4", "D3", "D2"].all(name => risky.shows(trail(:gold), at(name)))

  tab.click("Set off for the door")
  ending = look(tab, "truth-{screen.name}", after: 2s)
  expect ending.shows(specter(:blue), at("F4")) and ending.is_lit(:blue, "C4", "C2")
  expect ending.shows(ring_of(:marble, 46.0), at("F4")) and ending.shows(trail(:red), at("E6"))
  expect ending.tiles_with(tick(:marble)) == "F4"
  expect ending.shows_dots(:red, (4.4, 3.6), (4.6, 3.4))
  expect ending.shows_dots(:gold, (6.0, 1.0), (6.0, 1.4))
}

test "at the ending, a mark with the wrong gaze can be seen beside its ghost" {
  set_time_limit(120s)
  (gaze, x, y) = each(("north", 38.0, -30.0), ("east", 38.0, -30.0), ("south", 38.0, 30.0))
  tab = open_on(:phone, "/")
  driver.mark(tab, "F4", gaze)
  driver.leave_by(tab, "G6 G1 D1")
  ending = look(tab, "misjudged-{gaze}")
  sheet = Sign {
    tint: :violet,
    spots: [(x - 9.0, y + 8.0), (x + 9.0, y + 8.0)],
    ground: (40.0, -y),
  }

  expect ending.tiles_with(sheet) == "F4" and ending.shows(specter(:blue), at("F4"))
  expect tab.count(css(".misjudged .looks-{gaze}")) == 1
}

test "the current mark's beam stands out from the others" {
  set_time_limit(120s)
  tab = open_on(:desktop, "/?room=orangery&gallery=1")
  driver.mark(tab, "B2", "north")
  driver.mark(tab, "H2", "north")

  // The middle of a beam's left edge, where it passes from one tile to the next.
  edge = Sign { tint: :violet, spots: [(-50.0, -50.0)], ground: (-38.0, -62.0) }
  for (current, other, beyond, beyond_other) in [
    ("H2", "B2", "H1", "B1"), ("B2", "H2", "B1", "H1"),
  ] {
    picture = look(tab, "beam-{current}")
    expect picture.shows(edge, at(current)) and not picture.shows(edge, at(other))
    (light, dim) =
      (picture.color(at(beyond), (20.0, 20.0)), picture.color(at(beyond_other), (20.0, 20.0)))
    expect brightness(light) >= brightness(dim) + 20
    tap(tab, other)
  }
}

// A clue's sign as a ghost holds it, smaller and lower down.
fn held(sign: Sign) -> Sign {
  Sign { ..sign, spots: sign.spots.map(on_tag), ground: on_tag(sign.ground) }
}

fn on_tag(spot: Spot) -> Spot { (0.8 * spot.0, 23.0 + 0.8 * spot.1) }

test "a clue can be read under a faded statue, a mark, a hinted ghost and a real one" {
  set_time_limit(240s)
  screen = each(Screen.desktop, Screen.phone)
  tab = open_on(screen, "/")
  tab.click("Ring the bell")
  driver.test_tiles(tab, "F4 A1 D3")
  tap(tab, "F2")
  tab.click("2. Ghosts")
  faded = look(tab, "under-statues-{screen.name}")
  expect faded.tiles_with(eye) == "D3 B4 F4" and faded.tiles_with(footprints) == "A1 F2"

  // Nothing at all is drawn over them.
  expect eye.spots.all(spot => faded.color(at("D3"), spot) == faded.color(at("B4"), spot))

  driver.take_hint(tab)
  expect look(tab, "under-hint-{screen.name}").tiles_with(held(eye)) == "F4"
  tap(tab, "D3")
  expect look(tab, "under-mark-{screen.name}").tiles_with(held(eye)) == "D3"
  tap(tab, "F2")
  for i, control in ["1. Statues", "3. Escape"] {
    tab.click(control)
    expect look(tab, "under-mark-{i}-{screen.name}").shows(held(footprints), at("F2"))
  }

  driver.leave_by(tab, "G6 G1 D1")
  ending = look(tab, "under-ghost-{screen.name}")
  expect ending.tiles_with(held(eye)) == "F4" and ending.tiles_with(held(footprints)) == "F2"
}

const corners = Sign {
  tint: :green,
  spots: [(-43.0, -35.0), (43.0, -35.0), (-43.0, 35.0), (43.0, 35.0)],
  ground: (43.0, 0.0),
}

const cross = Sign {
  tint: :green,
  spots: [(-30.0, -30.0), (30.0, -30.0), (-30.0, 30.0), (30.0, 30.0)],
  ground: (40.0, 0.0),
}

test "each kind of hint can be seen, in green" {
  set_time_limit(240s)
  screen = each(Screen.desktop, Screen.phone)
  tab = open_on(screen, "/")
  tab.click("Ring the bell")
  driver.take_hint(tab)
  tap(tab, "A1 B2")
  expect look(tab, "hint-test-{screen.name}").tiles_with(corners) == "A1 G1 B2 A3 A6"

  driver.test_tiles(tab, "E4 G4 A5 B1")
  driver.mark(tab, "D3", "west")
  tab.click("Hint")
  expect look(tab, "hint-wrong-{screen.name}").tiles_with(cross) == "D3"

  driver.test_tiles(tab, "E5")
  for key in ["x", "h"] { tab.press(key) }
  expect look(tab, "hint-sure-{screen.name}").tiles_with(specter(:green)) == "F4"

  driver.mark(tab, "F4", "west")
  tab.click("Hint")
  expect look(tab, "hint-certain-{screen.name}").tiles_with(tick(:green)) == "F4"
}

test "the legend's signs look like those on the floor" {
  set_time_limit(120s)
  tab = open_on(:desktop, "/")
  tab.resize(1280, 1200, pixel_ratio: pixel_ratio)
  tab.click("Gather")
  picture = look(tab, "legend")
  signs = [
    ("Watched:", eye),
    ("Safe:", footprints),
    ("Risky:", ring_of(:red, 30.0)),
    ("Found:", ring_of(:marble, 46.0)),
    ("Hint: this mark is wrong", cross),
    ("Hint: this ghost", specter(:green)),
    ("Hint: this tile", corners),
    ("Hint: this mark is certain", Sign { tint: :green, spots: [(-11.0, -19.0), (15.0, 15.0)] }),
  ]

  for (words, sign) in signs {
    row = tab.texts(css(".legend li")).find_where(text => text.starts_with(words))
      else panic("the legend has that row")

    // A miniature is a tile whose center is two hundredths below its own.
    frame = tab.bounding_boxes(css(".legend svg"))[row]
    miniature = Picture {
      ..picture,
      first_tile: BoundingBox { ..frame, y: frame.y + frame.height / 50.0 },
    }

    expect (words, miniature.shows(sign, at("A1"))) == (words, true)
  }
}
