// What the clues allow, for the reports and hints. Working it out takes a search, which only runs
// again when the evidence changes. So dragging a mark or a path never waits for one.
import ../rules/evidence { Evidence, Lineup }
import ./play

live evidence = Evidence.of(play.game)
internal live lineup = Lineup(@evidence)

pub live has_one_answer = @lineup.has_one_answer()
pub live tiles_that_may_be_watched = @lineup.tiles_that_may_be(true)
