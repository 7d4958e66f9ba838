// The dialog that "Rules" opens.
import test_tabs { css, role }
import ../rules/samples { game_of, staircase, two_gates_in }
import ./support/driving { open_game }
import ./support/reading { bolted_count }

with test_tabs

test "keys don't reach the game behind the rules" {
  tab = open_game(game_of(staircase))
  tab.press("?")
  expect tab.is_visible(role(:dialog, "How to play"))
  tab.press("ctrl+z")
  tab.press("escape")
  expect not tab.is_visible(role(:dialog, "How to play")) and bolted_count(tab) == 3
}

test "the rules say that Undo and a new game are final" {
  tab = open_game(game_of([]))
  tab.click("Rules")
  expect tab.has_text(role(:dialog, "How to play"), "There’s no way back from Undo or a new game.")
}

test "the rules say which presses can't lose a game, and that a fall may be silent" {
  tab = open_game(game_of([]))
  tab.click("Rules")
  for words in [
    "another press on the same spot can’t drop a gate",
    "“New game” says how many gates that drops",
    "one Undo, however long it’s held",
    "A fall may be silent",
  ] {
    expect tab.has_text(role(:dialog, "How to play"), words)
  }
}

test "the rules explain replies, slips and looking back, and list the keys for that" {
  tab = open_game(game_of([]))
  for control in ["Rules", "Keys"] { tab.click(control) }
  expect tab.texts(css("dialog p b")) == ["upset", "best reply", "keeps", "slip", "turning point"]
  expect tab.has_text(
    role(:dialog, "How to play"),
    "“Play on from here” drops the later gates for good.",
  )
  labels = tab.texts(css(".shortcuts dt"))
  expect labels[labels.size - 3..] == ["Go back a gate", "Go forward a gate", "Stop looking back"]
}

test "the rules explain the better gate's outline and its button" {
  tab = open_game(game_of([]))
  tab.click("Rules")
  for words in ["the better gate is outlined", "“Play 1 F←G instead” drops it and all later"] {
    expect tab.has_text(role(:dialog, "How to play"), words)
  }
}

test "the Rules list the keys that follow a thread" {
  tab = open_game(two_gates_in)
  tab.click("Rules")
  tab.click("Keys")
  (labels, keys) = (tab.texts(css(".shortcuts dt")), tab.texts(css(".shortcuts dd")))
  for number in 1..=8 {
    expect labels.find("Follow the {number}’s thread") is some(row) and keys[row] == "{number}"
  }
}
