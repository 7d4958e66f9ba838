// Following one thread. marker_and_following.tests has a plain model of it.
import test_tabs { BrowserTab, css, wait }
import ../rules/gate { Gate }
import ../rules/samples { all_but_one, crossroads, game_of, random_game, staircase, two_gates_in }
import ./support/driving { against, foot_y, hole, open_game, save_elsewhere, thread_end, top_y }
import ./support/reading { arrivals, bolted_count, bright, bright_points, headline, in_chute }

with test_tabs

const all_eight = "12345678"
const top_of_b = thread_end(1, top_y)

// The chute that the one bright thread starts in, and the slot that it ends in.
fn bright_ends(tab: BrowserTab) -> List<Text> {
  [top, .., foot] = bright_points(tab) else panic("it has no ends")
  tab.texts(css("[transform='translate({top.x.to_fixed(0)} 112)'] .letter"))
    + tab.texts(css(".slot[transform='translate({foot.x.to_fixed(0)} 662)'] .name"))
}

fn open_on_machine() -> BrowserTab {
  tab = open_game(two_gates_in)
  tab.focus(css("#machine"))
  tab
}

test "pointing at either end of a thread dims the others" {
  tab = open_game(game_of([Gate(0, 0, :left)]))
  (y, number) = each((top_y, "5"), (foot_y, "2"))
  tab.hover(thread_end(0, y))
  expect bright(tab) == number
  tab.hover(css("h1"))
  expect tab.count(css(".dimmed")) == 0
}

test "the foot of a thread follows the gate that's being tried" {
  tab = open_game(game_of(staircase))
  tab.click("Try 1 F→G")
  tab.hover(thread_end(3, foot_y))
  expect bright(tab) == "8"
}

test "pointing at the royal box follows the invitation that the opponent sends there" {
  tab = open_game(game_of(staircase), seating: against(:apprentice))
  tab.hover(thread_end(3, foot_y))
  expect bright(tab) == "7"
  wait(3s)
  expect arrivals(tab) == "52784136"
  expect bright(tab) == "8"
}

test "the thread that's picked out stays under the mouse, whatever changes the threads" {
  set_time_limit(120s)
  (chute, y) = (each(0..8), each(top_y, foot_y))
  tab = open_game(game_of(crossroads), seating: against(:apprentice))
  tab.focus(css("#machine"))
  tab.hover(thread_end(chute, y))
  wait(2s)
  expect bright_points(tab).has(in_chute(chute, y))

  // Undo twice, try some gates, and bolt one on.
  for key in ["ctrl+z", "ctrl+z", "down", "down", "down", "right", "space", "space", "enter"] {
    tab.press(key)
    expect bright_points(tab).has(in_chute(chute, y))
  }

  save_elsewhere(tab, random_game(chute, 4), seating: against(:apprentice))
  expect bright_points(tab).has(in_chute(chute, y))
}

test "a number key follows its invitation while gates are tried, bolted on and undone" {
  tab = open_on_machine()
  tab.press("3")
  expect bright(tab) == "3" and bright_ends(tab) == ["D", "Dance floor"]
  for key in ["down", "down", "down", "enter"] {
    tab.press(key)
    expect bright(tab) == "3"
  }

  expect bolted_count(tab) == 3 and bright_ends(tab) == ["D", "Royal box"]
  tab.press("ctrl+z")
  expect bright(tab) == "3" and bright_ends(tab) == ["D", "Dance floor"]
  tab.click(hole("3 D←E"))
  expect bright(tab) == "3" and bright_ends(tab) == ["D", "Royal box"]
}

test "another number takes over, the same one lets go, and 9 and 0 do nothing" {
  tab = open_on_machine()
  for (key, expected) in [
    ("3", "3"),
    ("9", "3"),
    ("0", "3"),
    ("8", "8"),
    ("8", all_eight),
    ("9", all_eight),
    ("0", all_eight),
  ] {
    tab.press(key)
    expect bright(tab) == expected
  }

  for number in 1..=8 {
    tab.press("{number}")
    expect bright(tab) == "{number}"
  }
}

test "Escape lets the thread go, and puts the gate down too" {
  tab = open_on_machine()
  for key in ["3", "down", "down", "down", "escape"] { tab.press(key) }
  expect bright(tab) == all_eight and headline(tab) == "Rose’s turn"
}

test "the thread that's picked out is the one last asked for, by key or by mouse" {
  tab = open_on_machine()
  tab.press("3")
  tab.hover(top_of_b)
  expect bright(tab) == "7"
  tab.press("5")
  expect bright(tab) == "5"
  tab.hover(css("h1"))
  expect bright(tab) == "5"
  tab.press("tab")
  expect bright(tab) == all_eight

  // The keys are the machine's own.
  tab.press("5")
  expect bright(tab) == all_eight
}

test "a thread that has been replaced doesn't come back" {
  tab = open_on_machine()
  tab.press("3")
  tab.hover(top_of_b)
  tab.hover(css("h1"))
  expect bright(tab) == all_eight

  // The first 7 asks by key for the thread that the mouse already has.
  tab.hover(top_of_b)
  tab.press("7")
  expect bright(tab) == "7"
  tab.press("7")
  expect bright(tab) == all_eight
}

test "the mouse's thread outlasts Escape and the focus leaving" {
  tab = open_on_machine()
  tab.hover(top_of_b)
  tab.press(each("escape", "tab"))
  expect bright(tab) == "7"
}

test "opening a dialog takes the focus, and so lets the thread go" {
  tab = open_on_machine()
  for key in ["3", each("n", "?"), "escape"] { tab.press(key) }
  expect bright(tab) == all_eight
}

test "a thread can be followed through the opponent's turn, and into the ending" {
  gates = each(staircase, all_but_one)
  tab = open_game(game_of(gates), seating: against(:apprentice))
  tab.set_frame_rate(5)
  tab.press_in(css("#machine"), "8")
  expect bright_ends(tab) == ["G", "Card room"]
  wait(3s)
  expect bolted_count(tab) == gates.size + 1 and bright_ends(tab) == ["G", "Royal box"]
}
