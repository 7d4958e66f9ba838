// What the desk says on a person's turn.
import test_tabs
import ../rules/gate { Gate }
import ../rules/samples { game_of, long_game }
import ./support/driving { hole, open_game }
import ./support/reading { desk, under_upsets }

with test_tabs

test "with no gates, the desk says how to start, and there are no upsets yet" {
  tab = open_game(long_game(0))
  expect desk(tab) == [
    "Rose’s turn",
    "Steer your odd numbers into the best slots. Pick any hole to add a gate, "
      + "which sends the lower number the way its arrow points.",
  ]
  expect under_upsets(tab)
    == ["None just now. An upset wins points and changes what the gates below it compare."]
}

test "the desk explains a poor gate, an idle one, a bolted one and a blocked place" {
  tab = open_game(game_of([Gate(2, 3, :left)]))
  (name, text) = each(
    ("6 E→F", "3 meets 4 here, and 3 takes chute F. It leaves the score as it is."),
    ("6 E←F", "3 meets 4 here, and 3 takes chute E. It gives away 4 points."),
    ("3 D→E", "1 meets 4 here, and 1 takes chute D."),
    ("3 C←D", "Chute D already has a gate at height 3."),
    ("3 E←F", "Chute E already has a gate at height 3."),
  )
  tab.hover(hole(name))
  expect desk(tab)[1] == text
}
