// The marker of a place where no gate can be tried. marker_and_following.tests has a plain model.
import test_tabs { BrowserTab, css, wait }
import ../picture/tracing { origin_of }
import ../rules/gate { Gate }
import ../rules/samples { all_but_one, game_of, staircase, two_gates_in }
import ./support/driving { against, hole, open_game }
import ./support/reading { bolted_count, desk, headline, saved_game, scores }

with test_tabs

// The marker's height and chutes, such as "1 DE", as read from where it's drawn.
fn marked(tab: BrowserTab) -> Text? {
  if tab.count(css(".marker")) == 0 { return none }
  expect tab.count(css(".marker")) == 1 and tab.count(css(".held")) == 0
  at = origin_of(tab.attribute(css(".marker"), "transform") else "")
  height = [112.0, 200.0, 288.0, 376.0, 464.0, 552.0].find(at.y) else panic("it's at no height")
  left = [130.0, 230.0, 330.0, 430.0, 530.0, 630.0, 730.0].find(at.x) else panic("it's on a chute")
  "{height + 1} {["AB", "BC", "CD", "DE", "EF", "FG", "GH"][left]}"
}

test "the arrows mark a gate and a blocked place, where Space and Enter do nothing" {
  tab = open_game(two_gates_in)
  tab.press_in(css("#machine"), "down")
  expect marked(tab) == "1 DE"
  tab.press("down")
  expect marked(tab) == "2 DE" and desk(tab)[1] == "Chute D already has a gate at height 2."
  for key in ["space", "enter"] { tab.press(key) }
  expect marked(tab) == "2 DE" and bolted_count(tab) == 2 and scores(tab) == ["17", "24"]
  expect saved_game(tab) == two_gates_in
  tab.press("escape")
  expect marked(tab) is none
}

test "the marker gives way to a gate where one fits, and comes back where none does" {
  tab = open_game(two_gates_in)
  tab.focus(css("#machine"))
  for _ in 0..3 { tab.press("down") }
  expect marked(tab) is none and tab.attribute(css(".held"), "data-housing") == "3 D←E"
  expect tab.texts(css(".promised")) == ["→ 21", "→ 20"]
  tab.press("up")
  expect marked(tab) == "2 DE" and tab.count(css(".promised")) == 0
}

test "the mouse takes the marker away for good, and draws none of its own" {
  tab = open_game(two_gates_in)
  tab.press_in(css("#machine"), "down")
  tab.hover(css("h1"))
  expect marked(tab) == "1 DE"
  tab.hover(hole(each("1 D→E", "2 B←C", "6 A←B")))
  expect marked(tab) is none
  tab.hover(css("h1"))
  expect marked(tab) is none and desk(tab)[1].starts_with("Azure bolted on")
}

test "the arrows go on from the mouse's hole, and the marker stays when the mouse leaves" {
  tab = open_game(two_gates_in)
  tab.hover(hole("2 A←B"))
  tab.press_in(css("#machine"), "right")
  expect marked(tab) == "2 BC"
  tab.hover(css("h1"))
  expect marked(tab) == "2 BC"
}

test "a gate that the arrows are trying still comes back after the mouse has passed over" {
  tab = open_game(two_gates_in)
  tab.focus(css("#machine"))
  for _ in 0..3 { tab.press("down") }
  tab.hover(hole("1 D→E"))
  expect marked(tab) is none and tab.count(css(".held")) == 0
  tab.hover(css("h1"))
  expect headline(tab) == "Gate 3 D←E"
}

test "any place is marked while the opponent is thinking, until its gate comes" {
  tab = open_game(game_of(staircase), seating: against(:apprentice))
  tab.focus(css("#machine"))
  for (key, place) in [("down", "1 DE"), ("left", "1 CD"), ("up", "1 CD"), ("enter", "1 CD")] {
    tab.press(key)
    expect marked(tab) == place and bolted_count(tab) == 3
  }

  wait(3s)
  expect bolted_count(tab) == 4 and marked(tab) is none and tab.count(css(".held")) == 0
}

test "the marker goes when the game changes, and a gate that's bolted on doesn't leave one" {
  tab = open_game(two_gates_in)
  tab.press_in(css("#machine"), "down")
  tab.press("ctrl+z")
  expect bolted_count(tab) == 1 and marked(tab) is none
  for key in ["down", "down", "enter"] { tab.press(key) }
  expect bolted_count(tab) == 2 and marked(tab) is none
}

test "a finished game has no marker" {
  tab = open_game(game_of(all_but_one + [Gate(0, 5, :right)]))
  tab.focus(css("#machine"))
  for key in ["down", "down", "ctrl+z"] {
    tab.press(key)
    expect marked(tab) is none
  }
}

test "a tap marks a place that can't take a gate" {
  tab = open_game(two_gates_in, has_touch: true)
  for (name, place) in [("1 D←E", "1 DE"), ("2 B→C", "2 BC"), ("2 B→C", "2 BC")] {
    tab.tap(hole(name))
    expect marked(tab) == place and tab.is_disabled("Bolt it on")
  }

  tab.tap(hole("3 D←E"))
  expect marked(tab) is none and headline(tab) == "Gate 3 D←E"
}

test "the marker is drawn over the gates, and hides no number, even where they're enlarged" {
  tab = open_game(two_gates_in)
  tab.resize(each(320, 1280), 800)
  tab.focus(css("#machine"))
  for key in ["down", "left", "down", "right"] {
    tab.press(key)
    expect tab.count(css(".gate ~ .marker")) == 1 and tab.count(css(".marker ~ .gate")) == 0
    marker = tab.bounding_box(css(".marker"))
    expect not tab.bounding_boxes(css("#machine .seal")).any(seal => seal.overlaps(marker))
  }
}
