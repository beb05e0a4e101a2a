// Swapping a room's gallery for another, whether that's a new one or one from a friend's link.
import browser
import router
import widgets/dialog
import widgets/toasts
import ./play/play
import ./play/travel
import ./rules/game { Game }
import ./rules/room { Room }

pub action copy_link() {
  skip if running

  link = "{window.origin}/?room={play.game.room.name}&gallery={play.game.seed}"
  if await Clipboard.write(link) {
    toasts.show("Link copied. It opens this gallery, without your clues.", kind: :success)
  } else {
    toasts.show("This browser wouldn't copy the link, which is {link}", duration: 0s)
  }
}

pub action deal_new_gallery() {
  skip if running

  await open_gallery(play.game.room, travel.fresh_seed())
}

task follow_link {
  room_name = router.query("room") else return
  number = router.query("gallery") else ""

  // The link is cleared, or a later reload would drag the player back to it.
  router.replace("/")
  (some(room), some(seed)) = (Room.from_name(room_name), number.to_int()) else {
    toasts.show("That link doesn't lead to a gallery.", kind: :warning)
    return
  }

  await open_gallery(room, seed)
}

fn open_gallery(room: Room, seed: Int) {
  // This goes round again if another tab has changed the game that the player was asked about.
  loop {
    earlier = play.saved_game(room)
    if earlier is some(same) and same.seed == seed {
      if play.save_and_switch_to(same, earlier) { return }
    } else {
      if earlier is some(other) and not await may_abandon(other) { return }
      if play.save_and_switch_to(Game(room, seed), earlier) { return }
    }
  }
}

fn may_abandon(earlier: Game) -> Bool {
  if not earlier.is_under_way() { return true }
  await dialog.confirm(
    "Leave your game in {earlier.room.title}?",
    detail: "Another gallery will take its place, and your clues, marks and path will be lost.",
    accept: "Leave it",
    decline: "Keep it",
  )
}
