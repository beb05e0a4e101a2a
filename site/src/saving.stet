// Keeps the player's progress in the browser, where every tab shares it.
import storage
import widgets/toasts
import ./rules/entry { Entry, key_prefix }
import ./rules/game { Game }
import ./rules/old_save
import ./rules/progress { Progress }
import ./rules/room { Room }

// Earlier versions of the page saved everything under this key. It's still read, and never written.
const old_key = "progress"

// What's stored under a key. `entry` is none if the text can't be read.
data Stored { text: Text, entry: Entry? }

pub helper shared_progress(on.outside_change) {
  live old_progress = storage.slot(
    old_key,
    Progress(),
    from_text: old_save.read,
    on.outside_change: on.outside_change(),
  )

  live other_tabs = storage.watch(key_prefix, on.outside_change: {
    read_again()
    on.outside_change()
  })

  var stored = read_stored(Map())
  var damaged_old_save = old_text_if_damaged()

  // What the browser has refused to store, which the next save tries again.
  var unsaved = List<Entry>()

  pub live value = @old_progress.value.plus(@stored.values().filter_map(it => it.entry) + @unsaved)

  pub fn read_again() {
    now = read_stored(@stored)

    // Another tab's save takes the place of one that this tab couldn't make.
    @unsaved.retain(it => now.get(it.key())?.text == @stored.get(it.key())?.text)
    @stored = now
    @old_progress.read_again()
  }

  // Saves nothing, and returns false, if another tab has saved something else in place of `seen`.
  pub fn save_game(game: Game, seen: Game?) -> Bool {
    read_again()
    entries = @value.entries_for_game(game, seen) else return false
    write(entries)
    true
  }

  // Saves that the player has left a game for `room`, whose own is begun from `seed` if need be.
  pub fn save_visit(left: Game, room: Room, seed: Int) {
    read_again()

    // A newcomer's game isn't saved until its first move.
    if @value.game_in(left.room) is none { write([:offered(left)]) }
    write(@value.entries_for_visit(room, seed))
  }

  fn write(entries: [Entry]) {
    for (key, text) in new_damage() { _ = Storage.set(:local, copy_key(key), text) }
    @unsaved.retain(earlier => entries.all(it => it.key() != earlier.key()))
    @unsaved.extend(entries)
    while not @unsaved.is_empty() {
      (key, text) = (@unsaved[0].key(), @unsaved[0].text())
      if not Storage.set(:local, key, text) {
        report_failure()
        return
      }

      @stored[key] = Stored { text, entry: @unsaved.remove(0) }
    }

    report_failure.stop()
  }

  action report_failure() {
    skip if running

    message = "Your changes couldn't be saved on this device."
    _ = await toasts.show_with_button(message, "OK", kind: :error, duration: 0s)
  }

  // Texts that can't be read whole are left alone, since another tab may be replacing them. The
  // next save keeps a copy of each, and after that they aren't news.
  fn new_damage() -> List<(Text, Text)> {
    var damage = List<(Text, Text)>()
    if @damaged_old_save is some(text) { damage.push((old_key, text)) }
    for key, found in @stored {
      if found.entry is none { damage.push((key, found.text)) }
    }

    damage.filter(((key, text)) => Storage.get(:local, copy_key(key)) != text)
  }

  task report_damage {
    if not new_damage().is_empty() {
      toasts.show("Some saved progress couldn't be read.", kind: :warning, duration: 0s)
    }
  }
}

fn old_text_if_damaged() -> Text? {
  text = try Storage.get(:local, old_key)
  if old_save.reads_whole(text) { none } else { text }
}

fn copy_key(key: Str) -> Text { "unread/{key}" }

// Reading a game checks it against the rules, so that's only done for texts that aren't `known`.
fn read_stored(known: Map<Text, Stored>) -> Map<Text, Stored> {
  var stored = Map<Text, Stored>()
  for key in Storage.keys(:local).filter(key => key.starts_with(key_prefix)) {
    text = Storage.get(:local, key) else continue
    stored[key] = match known.get(key) {
      some(same) if same.text == text => same
      else => Stored { entry: Entry.read(key, text), text }
    }
  }

  stored
}
