// What Undo takes back. Holding its keys down is in held_keys.tests.
import test_tabs { css, wait }
import ../rules/gate { Gate }
import ../rules/samples { all_but_one, game_of, staircase }
import ../rules/seating { Seating }
import ../state/session { Sitting }
import ./support/driving { against, hole, open_game }
import ./support/reading { bolted_count, headline, saved_sitting, scores }

with test_tabs

test "between friends, Undo takes back one gate at a time" {
  tab = open_game(game_of(staircase))
  tab.click("Try 1 F→G")
  tab.click("Undo")
  expect tab.count(css(".housing")) == 2 and headline(tab) == "Rose’s turn"
  for _ in 0..3 { tab.press("ctrl+z") }
  expect bolted_count(tab) == 0 and tab.is_disabled("Undo")
}

test "Undo takes back the opponent's answer too, or stops it from coming" {
  tab = open_game(game_of(staircase[..2]), seating: against(:apprentice))
  tab.click(hole("4 C←D"))
  wait(each(100ms, 1s, 5s))
  tab.click("Undo")
  wait(5s)
  expect bolted_count(tab) == 2 and headline(tab) == "Your turn" and tab.count(css(".lamp")) == 0
}

test "Undo keeps the players, and never takes back the opponent's opening gate" {
  seating = Seating { person: :azure, opponent: :senior }
  tab = open_game(game_of(staircase), seating: seating)
  for _ in 0..2 { tab.press("ctrl+z") }
  wait(5s)
  expect saved_sitting(tab) == Sitting { game: game_of(staircase[..1]), seating }
}

test "Undo in the middle of the ending puts the invitations back" {
  tab = open_game(game_of(all_but_one + [Gate(0, 5, :right)]))
  wait(5s)
  expect tab.count(css(".slot.filled")) > 0
  tab.click("Undo")
  wait(5s)
  expect scores(tab) == ["28", "13"] and tab.count(css(".slot.filled, .confetti")) == 0
}
