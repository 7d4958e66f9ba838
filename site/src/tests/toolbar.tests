import test_tabs { css, open_tab, role, wait }
import ../rules/ballroom { Clerk }
import ../rules/gate { Gate }
import ../rules/opponent { Opponent }
import ../rules/samples { all_but_one, deal, game_of, staircase }
import ../rules/seating { Seating }
import ../state/session { Sitting }
import ./support/driving { against, open_game, socket }
import ./support/reading { arrivals, bolted_count, headline, saved_sitting, scores }

with test_tabs

test "between friends, Undo takes back one gate at a time" {
  tab = open_game(game_of(staircase))
  tab.click("Try 1 F→G")
  tab.click("Undo")
  expect tab.count(css(".housing")) == 2 and headline(tab) == "Rose’s turn"
  for _ in 0..3 { tab.press("ctrl+z") }
  expect bolted_count(tab) == 0 and tab.is_disabled("Undo")
}

test "Undo takes back the opponent's answer too, or stops it from coming" {
  tab = open_game(game_of(staircase[..2]), seating: against(:apprentice))
  tab.click(socket("4 C←D"))
  wait(each(100ms, 1s, 5s))
  tab.click("Undo")
  wait(5s)
  expect bolted_count(tab) == 2 and headline(tab) == "Your turn" and tab.count(css(".lamp")) == 0
}

test "Undo keeps the players, and never takes back the opponent's opening gate" {
  seating = Seating { person: :azure, opponent: :senior }
  tab = open_game(game_of(staircase), seating: seating)
  for _ in 0..2 { tab.press("ctrl+z") }
  wait(5s)
  expect saved_sitting(tab) == Sitting { game: game_of(staircase[..1]), seating }
}

test "Undo in the middle of the ending puts the invitations back" {
  tab = open_game(game_of(all_but_one + [Gate(0, 5, :right)]))
  wait(5s)
  expect tab.count(css(".slot.filled")) > 0
  tab.click("Undo")
  wait(5s)
  expect scores(tab) == ["28", "13"] and tab.count(css(".slot.filled, .confetti")) == 0
}

test "a person can replay the deal as Azure, and then the opponent opens" {
  tab = open_game(game_of(staircase))
  for control in ["New game", "Mrs. Quill", "Azure", "Same deal"] { tab.click(control) }
  expect arrivals(tab) == "52741386" and tab.texts(css(".score h2")) == ["Mrs. Quill", "You"]
  wait(3s)
  expect bolted_count(tab) == 1 and tab.is_disabled("Undo")
}

test "a new game has the players that were chosen, and the deal that was asked for" {
  (opponent, person) = each(
    (Opponent.apprentice, Clerk.azure),
    (Opponent.senior, Clerk.rose),
    (Opponent.postmaster, Clerk.rose),
  )
  button = each("Same deal", "New deal")
  tab = open_game(game_of(staircase))
  for control in ["New game", opponent.label, person.label, button] { tab.click(control) }
  Sitting { game, seating } = saved_sitting(tab)
  expect seating == Seating { person, opponent } and game.turn() == 0
  expect (game.deal == deal) == (button == "Same deal") and scores(tab) == ["21", "20"]
}

test "each new deal is drawn afresh" {
  tab = open_game(game_of([]))
  var deals = Set<Text>()
  for _ in 0..4 {
    for control in ["New game", "New deal"] { tab.click(control) }
    deals.add(arrivals(tab))
  }

  expect deals.size == 4
}

test "a new deal stops the opponent's search of the old one" {
  tab = open_game(game_of(staircase), seating: against(:apprentice))
  wait(200ms)
  for control in ["New game", "A friend", "New deal"] { tab.click(control) }
  wait(5s)
  expect bolted_count(tab) == 0 and arrivals(tab) != "52741386" and headline(tab) == "Rose’s turn"
}

test "a new game that's called off changes nothing, and its choices are forgotten" {
  tab = open_game(game_of(staircase))
  for control in ["New game", "Old Brass", "Cancel"] { tab.click(control) }
  wait(5s)
  expect bolted_count(tab) == 3
  tab.press("n")
  expect tab.is_checked("A friend")
}

test "keys don't reach the game behind the rules" {
  tab = open_game(game_of(staircase))
  tab.press("?")
  expect tab.is_visible(role(:dialog, "How to play"))
  tab.press("ctrl+z")
  tab.press("escape")
  expect not tab.is_visible(role(:dialog, "How to play")) and bolted_count(tab) == 3
}

test "the rules say that Undo and a new game are final" {
  tab = open_game(game_of([]))
  tab.click("Rules")
  expect tab.has_text(role(:dialog, "How to play"), "There’s no way back from Undo or a new game.")
}

test "the rules say which presses can't lose a game, and that a fall may be silent" {
  tab = open_game(game_of([]))
  tab.click("Rules")
  for words in [
    "another press on the same spot can’t drop a gate",
    "“New game” says how many gates that drops",
    "one Undo, however long it’s held",
    "A fall may be silent",
  ] {
    expect tab.has_text(role(:dialog, "How to play"), words)
  }
}

test "the rules explain replies, slips and looking back, and list the keys for that" {
  tab = open_game(game_of([]))
  for control in ["Rules", "Keys"] { tab.click(control) }
  expect tab.texts(css("dialog p b")) == ["upset", "best reply", "keeps", "slip", "turning point"]
  expect tab.has_text(
    role(:dialog, "How to play"),
    "“Play on from here” drops the later gates for good.",
  )
  labels = tab.texts(css(".shortcuts dt"))
  expect labels[labels.size - 3..] == ["Go back a gate", "Go forward a gate", "Stop looking back"]
}

test "the rules explain the better gate's outline and its button" {
  tab = open_game(game_of([]))
  tab.click("Rules")
  for words in ["the better gate is outlined", "“Play 1 F←G instead” drops it and all later"] {
    expect tab.has_text(role(:dialog, "How to play"), words)
  }
}

test "nothing that's clicked or typed at random breaks the page" {
  set_time_limit(120s)
  tab = open_game(game_of(each(staircase, all_but_one)), seating: against(:apprentice))
  tab.run_random_steps(60)
}

test "the sound can be switched off, and stays off" {
  tab = open_tab("/")
  expect tab.attribute("Sound", "aria-pressed") == "true"
  tab.click("Sound")
  tab.reload()
  expect tab.attribute("Sound", "aria-pressed") == "false"
}
