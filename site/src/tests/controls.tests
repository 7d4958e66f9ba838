// Trying a gate and bolting it on, by mouse, touch and keys.
import test_tabs { BrowserTab, css, wait }
import ../rules/gate { Gate }
import ../rules/samples { all_but_one, game_of, staircase }
import ./support/driving { against, click_without_moving, hide_stars, hole, open_game }
import ./support/reading { arrivals, bar, bolted_count, headline, saved_game, scores }

with test_tabs

fn open_on_phone() -> BrowserTab {
  tab = open_game(game_of([]), has_touch: true)
  tab.resize(390, 800)
  tab
}

test "pointing at a place previews its gate, and pointing away puts everything back" {
  tab = open_game(game_of([]))
  tab.hover(hole("6 D←E"))
  expect arrivals(tab) == "52714386" and tab.count(css(".rerouted")) == 2
  expect scores(tab) == ["21", "20"] and tab.texts(css(".promised")) == ["→ 25", "→ 16"]
  expect tab.texts(css(".slot.rose .points")) == ["1", "6", "13", "5"]
  expect bar(tab) == [25, 16]
  tab.hover(css("h1"))
  expect arrivals(tab) == "52741386" and tab.count(css(".rerouted, .promised, #machine .gate")) == 0
}

test "a click bolts the gate on, and passes the turn" {
  tab = open_game(game_of([]))
  tab.click(hole("6 D←E"))
  expect scores(tab) == ["25", "16"] and tab.count(css(".hole")) == 39
  expect tab.count(css(".score.azure.to-move")) == 1 and tab.count(css(".to-move")) == 1
  expect tab.count(css(".rose .used")) == 1 and tab.count(css(".azure .used")) == 0
}

test "a gate can't go on another, or beside one at the same height" {
  tab = open_game(game_of([]))
  tab.double_click(hole("3 D←E"))
  for name in ["3 D→E", "3 C←D", "3 E→F"] { tab.click(hole(name)) }
  expect bolted_count(tab) == 1
  tab.click(hole("3 F→G"))
  expect bolted_count(tab) == 2
}

test "a finger tries a gate, flips it with a second tap, and bolts it with the button" {
  tab = open_on_phone()
  expect tab.is_disabled("Bolt it on") and tab.is_disabled("Flip")
  tab.tap(hole("6 D→E"))
  expect headline(tab) == "Gate 6 D←E"
  tab.tap(hole("6 D→E"))
  expect headline(tab) == "Gate 6 D→E" and bolted_count(tab) == 0
  tab.tap("Flip")
  tab.tap("Bolt it on")
  expect scores(tab) == ["25", "16"] and tab.is_disabled("Bolt it on")
  expect not tab.overflows_horizontally(css("html"))
}

test "a touch that's interrupted picks nothing up" {
  tab = open_on_phone()
  tab.finger_down(hole("2 A←B"), 5, 5)
  tab.finger_move(hole("3 A←B"), 5, 5)
  tab.cancel_touch()
  expect tab.count(css("#machine .housing")) == 0
}

test "the keys move a gate as far as the edges, flip it and bolt it" {
  tab = open_game(game_of([]))
  tab.focus(css("#machine"))
  for key in ["up", "up", "left", "left", "left", "left"] { tab.press(key) }
  expect headline(tab) == "Gate 1 A←B"
  tab.press("escape")
  tab.press("enter")
  expect headline(tab) == "Rose’s turn" and bolted_count(tab) == 0

  for _ in 0..8 {
    tab.press("right")
    tab.press("down")
  }

  tab.press("space")
  tab.press("enter")
  tab.press("enter")
  expect tab.texts(css(".ledger b")) == ["6 G→H"] and arrivals(tab) == "52741386"
}

test "either half of a star plays the star's own gate" {
  tab = open_game(game_of(staircase))

  // The star's middle is at 630.
  tab.point_at(css("#machine"), each(618.0, 642.0), 156)
  click_without_moving(tab)
  expect scores(tab) == ["15", "26"]
}

test "a press that's dragged away bolts nothing" {
  tab = open_game(game_of([]))
  tab.point_at(hole("2 A←B"), 5, 5)
  tab.pointer_down()
  tab.point_at(hole("4 E←F"), 5, 5)
  tab.pointer_up()
  expect bolted_count(tab) == 0 and headline(tab) == "Gate 4 E←F"
}

test "a click bolts the gate as Space has flipped it" {
  tab = open_game(game_of([]))
  tab.focus(css("#machine"))
  tab.point_at(hole("6 D→E"), 10, 10)
  tab.press("space")
  expect headline(tab) == "Gate 6 D←E"
  click_without_moving(tab)
  expect tab.texts(css(".ledger b")) == ["6 D←E"]
}

test "after a scroll has put another hole under the mouse, a click only tries its gate" {
  tab = open_game(game_of([]))
  tab.resize(800, 600)
  tab.point_at(hole("1 D←E"), 10, 10)
  for _ in 0..3 { tab.press("down") }
  wait(1s)
  expect headline(tab) == "Gate 1 D←E"
  click_without_moving(tab)
  expect bolted_count(tab) == 0 and headline(tab) == "Gate 2 D←E"
  click_without_moving(tab)
  expect tab.texts(css(".ledger b")) == ["2 D←E"]
}

test "a mouse that has waited at a hole for the opponent needs just one click" {
  tab = open_game(game_of(staircase), seating: against(:apprentice))
  tab.hover(hole("6 A←B"))
  wait(3s)
  expect headline(tab) == "Your turn"
  click_without_moving(tab)
  expect saved_game(tab).machine.gates[4..] == [Gate(5, 0, :left)]
}

test "the arrows move a gate one place, and face it so that the two that arrive would cross" {
  tab = open_game(game_of(staircase))
  tab.focus(css("#machine"))

  // The staircase turns 4 1 3 in chutes D to F into 7 3 1 by height 5.
  for (key, name) in [
    ("down", "1 D←E"), ("right", "1 E→F"), ("right", "1 F→G"), ("left", "1 E→F"),
  ] {
    tab.press(key)
    expect headline(tab).starts_with("Gate {name}")
  }

  for _ in 0..5 { tab.press("down") }
  expect headline(tab) == "Gate 6 E←F"
  tab.press("up")
  expect headline(tab) == "Gate 5 E←F"
}

type Input = point(Gate) | click | up | down | left | right | space | enter | escape

test "however the mouse and the keys are mixed, the gate on show is the one that's bolted on" (
  first: Gate,
  inputs: [Input; 12],
) {
  set_time_limit(120s)
  tab = open_game(game_of([]))
  hide_stars(tab)
  tab.focus(css("#machine"))
  tab.hover(hole(first.name()))
  for input in inputs {
    (shown, before) = (headline(tab), saved_game(tab).turn())
    match input {
      :point(gate) => tab.hover(hole(gate.name()))
      :click => click_without_moving(tab)
      :up => tab.press("up")
      :down => tab.press("down")
      :left => tab.press("left")
      :right => tab.press("right")
      :space => tab.press("space")
      :enter => tab.press("enter")
      :escape => tab.press("escape")
    }

    for bolted in saved_game(tab).machine.gates[before..] {
      expect shown.starts_with("Gate {bolted.name()}")
        or (input == :click and shown.ends_with("turn"))
    }
  }
}
