// The "New game" dialog: the game that it starts, and its warning about the one that it drops.
import random
import test_tabs { BrowserTab, css, wait }
import ../rules/ballroom { Clerk }
import ../rules/opponent { Opponent }
import ../rules/samples { deal, game_of, long_game, second_deal, staircase }
import ../rules/seating { Seating }
import ../state/session { Sitting }
import ./support/driving { against, friends, hold, open_game, save_elsewhere }
import ./support/reading { arrivals, bolted_count, headline, saved_game, saved_sitting, scores }

with test_tabs

test "a person can replay the deal as Azure, and then the opponent opens" {
  tab = open_game(game_of(staircase))
  for control in ["New game", "Mrs. Quill", "Azure", "Same deal"] { tab.click(control) }
  expect arrivals(tab) == "52741386" and tab.texts(css(".score h2")) == ["Mrs. Quill", "You"]
  wait(3s)
  expect bolted_count(tab) == 1 and tab.is_disabled("Undo")
}

test "a new game has the players that were chosen, and the deal that was asked for" {
  (opponent, person) = each(
    (Opponent.apprentice, Clerk.azure),
    (Opponent.senior, Clerk.rose),
    (Opponent.postmaster, Clerk.rose),
  )
  button = each("Same deal", "New deal")
  tab = open_game(game_of(staircase))
  for control in ["New game", opponent.label, person.label, button] { tab.click(control) }
  Sitting { game, seating } = saved_sitting(tab)
  expect seating == Seating { person, opponent } and game.turn() == 0
  expect (game.deal == deal) == (button == "Same deal") and scores(tab) == ["21", "20"]
}

test "a friend disables the choice of clerk, which is kept for the next opponent" {
  tab = open_game(long_game(0), seating: against(:senior))
  for control in ["New game", "Azure", "A friend"] { tab.click(control) }
  expect tab.is_disabled("Rose") and tab.is_disabled("Azure")
  tab.click("Pip")
  expect tab.is_enabled("Rose") and tab.is_enabled("Azure")
  expect tab.is_checked("Azure") and not tab.is_checked("Rose")
}

test "each new deal is drawn afresh" {
  tab = open_game(game_of([]))
  var deals = Set<Text>()
  for _ in 0..4 {
    for control in ["New game", "New deal"] { tab.click(control) }
    deals.add(arrivals(tab))
  }

  expect deals.size == 4
}

test "a new deal stops the opponent's search of the old one" {
  tab = open_game(game_of(staircase), seating: against(:apprentice))
  wait(200ms)
  for control in ["New game", "A friend", "New deal"] { tab.click(control) }
  wait(5s)
  expect bolted_count(tab) == 0 and arrivals(tab) != "52741386" and headline(tab) == "Rose’s turn"
}

test "a new game that's called off changes nothing, and its choices are forgotten" {
  tab = open_game(game_of(staircase))
  for control in ["New game", "Old Brass", "Cancel"] { tab.click(control) }
  wait(5s)
  expect bolted_count(tab) == 3
  tab.press("n")
  expect tab.is_checked("A friend")
}

fn warnings(tab: BrowserTab) -> List<Text> { tab.texts(css("dialog p")) }

test "Enter or Space after opening the dialog keeps the game, and Tab reaches Same deal" {
  (control, opening, key) = each(
    ("New game", "enter", "enter"),
    (css("#machine"), "n", "enter"),
    (css("#machine"), "n", "space"),
  )
  tab = open_game(long_game(8))
  tab.press_in(control, opening)
  wait(each(100ms, 5s))
  tab.press(key)
  expect saved_game(tab) == long_game(8) and scores(tab) == ["14", "27"]
  expect warnings(tab) == ["A new game drops 8 gates for good."]

  tab.press("escape")
  tab.press_in(control, opening)
  for next in ["tab", "tab", "tab", "enter"] { tab.press(next) }
  expect saved_game(tab) == long_game(0) and scores(tab) == ["21", "20"]
}

test "the dialog counts the gates that would be lost, in a finished game too" {
  (gates, counted) = each((1, "1 gate"), (12, "12 gates"))
  tab = open_game(long_game(gates))
  tab.click("New game")
  expect warnings(tab) == ["A new game drops {counted} for good."]
}

test "with no gates there's no warning, and Enter deals at once" {
  tab = open_game(long_game(0))
  tab.press_in(css("#machine"), "n")
  expect warnings(tab).is_empty()
  tab.press("enter")
  expect saved_game(tab).deal != second_deal and tab.count(css("dialog")) == 0
}

test "once a person has chosen something, Enter deals" {
  tab = open_game(long_game(8))
  for control in ["New game", "Mrs. Quill"] { tab.click(control) }
  tab.press("enter")
  expect saved_game(tab).turn() == 0 and saved_sitting(tab).seating == against(:senior)
}

test "the opponent's first gate brings the warning, but doesn't take a focus that's been moved" {
  tab = open_game(long_game(0), seating: Seating { person: :azure, opponent: :apprentice })
  tab.click("New game")
  has_moved = each(false, true)
  if has_moved { tab.press("tab") }
  wait(3s)
  expect warnings(tab) == ["A new game drops 1 gate for good."]
  tab.press("enter")
  expect saved_game(tab).turn() == if has_moved { 0 } else { 1 }
}

type Idle = enter | space | n | shift | hold_enter | pause

test "no keys that choose nothing lose a gate, even one that came while the dialog was open" {
  set_time_limit(120s)
  (seating, at_opening, gates) = each(
    (friends, 1, 1),
    (friends, 12, 12),
    (against(:senior), 8, 8),
    (friends, 0, 1),
    (against(:apprentice), 0, 2),
    (friends, 5, 2),
  )
  tab = open_game(long_game(at_opening), seating: seating)
  tab.set_frame_rate(2)
  tab.press_in("New game", "enter")
  sitting = Sitting { game: long_game(gates), seating }
  save_elsewhere(tab, sitting.game, seating: seating)
  var rng = random.new(gates + at_opening + each(0, 100))
  for _ in 0..12 {
    key = Idle.all[rng.below(Idle.all.size)]
    match key {
      :hold_enter => hold(tab, "enter", repeats: 3)
      :pause => wait(2s)
      else => tab.press(key.name)
    }

    expect saved_sitting(tab) == sitting
    expect warnings(tab) == ["A new game drops {gates.with_noun("gate", "gates")} for good."]
  }
}
