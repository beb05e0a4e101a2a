import ./helpers { at, tiles, vestibule }

test "a wrong mark leaves clues unexplained or contradicted, and a clue outranks it" {
  var visit = vestibule()
  for spot in tiles("A4 E5 G6 A1") { visit.set_out(spot) }
  visit.ring()
  visit.mark(at("F4"))
  expect visit.clues.map(clue => fit(visit, clue)) == [:unexplained, :fits, :contradicted, :fits]

  for spot in tiles("G6 G4") { visit.lead_to(spot) }
  expect risky_steps(visit) == tiles("E6 G5")  // The pillar on F5 hides F6 from the mark.

  visit.aim_mark(:west)
  expect count(visit, :fits) == 4 and risky_steps(visit).is_empty()
}
