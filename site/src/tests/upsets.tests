// The upsets that are listed and starred, and their switch.
import test_tabs { css }
import ../rules/effects
import ../rules/samples { game_of, long_game, random_game, staircase }
import ./support/driving { against, hole, open_game }
import ./support/reading { arrivals, desk, headline, scores, under_upsets }

with test_tabs

test "an upset is listed and starred, and trying it lights the gates that it changes" {
  tab = open_game(game_of(staircase))

  // The first sends the 8 down the whole staircase. The second has 2 meet 4 at its foot.
  expect tab.texts(css(".upsets b")) == ["1 F→G", "1 B→C"]
  expect tab.texts(css(".upsets strong")) == ["+13", "+9"]
  expect tab.texts(css(".upsets small")) == ["changes 3 comparisons", "changes 1 comparison"]
  expect tab.texts(css(".star")) == ["+13", "+9"]
  expect tab.attribute(css(".star", text: "+13"), "transform") == "translate(630 112)"

  tab.click("Try 1 F→G")
  expect desk(tab) == [
    "Gate 1 F→G is an upset!",
    "3 meets 8 here, and 3 takes chute G. It wins 13 points, and changes 3 comparisons below.",
    "Best reply: 5 C→D, +7.",
  ]
  expect tab.count(css(".housing.changed")) == 3 and arrivals(tab) == "52784136"
  expect scores(tab) == ["28", "13"]
  tab.click(hole("1 F→G"))
  expect scores(tab) == ["15", "26"] and tab.count(css(".housing.changed")) == 3
  tab.hover(hole("6 A←B"))
  expect tab.count(css(".housing.changed")) == 0
}

test "the search can be switched off, and stays off" {
  tab = open_game(game_of(staircase))
  tab.click("Search for upsets")
  tab.reload()
  expect tab.count(css(".star, .upsets button")) == 0
  expect tab.is_visible("Switched off, so you’re on your own.")
}

test "the search waits while the opponent is thinking" {
  tab = open_game(long_game(0), seating: against(:senior))
  tab.click(hole("1 B←C"))
  expect headline(tab) == "Mrs. Quill is thinking…"
  expect under_upsets(tab) == ["The search starts again on your turn."]
}

test "only the best three upsets are shown" {
  games = List.filled_by(20, seed => random_game(seed, 5))
  rich = games.first_where(game => effects.upsets(game).size > 3) else panic("no game has four")
  tab = open_game(rich)
  expect tab.texts(css(".upsets b")) == effects.upsets(rich)[..3].map(it => it.gate.name())
  expect tab.count(css(".star")) == 3
}

test "each listed upset tries its own gate, and a star goes while its hole is blocked" {
  tab = open_game(game_of(staircase))
  tab.click("Try 1 B→C")
  expect headline(tab) == "Gate 1 B→C is an upset!" and tab.texts(css(".star")) == ["+13"]
}

test "a gate isn't called an upset unless it both wins points and changes a comparison" {
  tab = open_game(game_of(staircase))
  (name, outcome) = each(
    ("6 F→G", "It wins 2 points."),
    ("1 C←D", "It leaves the score as it is, and changes 1 comparison below."),
  )
  tab.hover(hole(name))
  expect headline(tab) == "Gate {name}" and desk(tab)[1].ends_with(outcome)
}
