// A save that can't be read, and the notice that says so.
import json
import test_tabs { BrowserTab, css, open_blank_tab, open_tab, role, wait }
import ../rules/gate { Gate }
import ../rules/samples { game_of, long_game, staircase }
import ./support/driving { hole, line, open_game, open_on_save, save_elsewhere }
import ./support/reading { arrivals, bolted_count, saved_game, scores }

with test_tabs

fn save_text(dealt: Str, gates: Str) -> Text {
  `{"game":{"deal":[`
    + dealt
    + `],"machine":{"gates":[`
    + gates
    + `]}},"seating":{"person":"rose"}}`
}

fn save_with(gates: List<Gate>) -> Text {
  save_text("1,7,4,3,8,6,5,2", gates.map(gate => json.encode(gate)).join(","))
}

// The JSON for this many gates, none of which share a chute at a height.
fn gates_apart(count: Size) -> Text {
  List.filled_by(count, i => json.encode(Gate(i / 4, i % 4 * 2, :left))).join(",")
}

test "a saved game that breaks a rule is set aside" {
  gate = `{"height":0,"left":3,"mark":"left"}`
  (deal, gates, expected) = each(
    ("5,2,7,4,1,3,8,6", "{gate}", 1),
    ("5,5,7,4,1,3,8,6", "{gate}", 0),
    ("5,2,7,4,1,3,8,6", "{gate},{gate.replace("3", "4")}", 0),
    ("5,2,7,4,1,3,9,6", "{gate}", 0),
    ("5,2,7,4,1,3,8", "{gate}", 0),
    ("5,2,7,4,1,3,8,6", "{gate.replace("3", "7")}", 0),
    ("5,2,7,4,1,3,8,6", "{gate.replace("0", "6")}", 0),
    ("5,2,7,4,1,3,8,6", "{gate.replace("}", "")}", 0),
    ("5,2,7,4,1,3,8,6", gates_apart(12), 12),
    ("5,2,7,4,1,3,8,6", gates_apart(13), 0),
  )
  tab = open_tab("/")
  tab.store(:local, "sitting", save_text(deal, gates))
  tab.reload()
  expect bolted_count(tab) == expected
  expect tab.texts(css(".invitation")).sorted().join("") == "12345678"
}

test "a save that can't be read is kept, and isn't written over until the page is opened again" {
  tab = open_game(game_of(staircase))
  tab.store(:local, "sitting", "from a newer version")
  wait(1s)
  expect tab.stored(:local, "sitting") == "from a newer version"
  tab.reload()
  expect tab.stored(:local, "sitting.unread") == "from a newer version"
}

// It has to be an alert, for a screen reader to announce it.
fn has_notice(tab: BrowserTab) -> Bool {
  tab.texts(role(:alert)).has("Your saved game couldn't be read, so this is a new deal.")
}

test "a save that can't be read gets a new deal and a notice, which a reload doesn't repeat" {
  text = each("junk", "", "null", save_with([Gate(0, 0, :left), Gate(0, 1, :left)]))
  tab = open_on_save(text)
  expect has_notice(tab) and scores(tab) == ["21", "20"] and bolted_count(tab) == 0
  expect tab.stored(:local, "sitting.unread") == text
  dealt = arrivals(tab)
  tab.reload()
  expect arrivals(tab) == dealt and not has_notice(tab)
}

test "a first visit and a good save get no notice" {
  (text, gates) = each((none, 0), (some(save_with([Gate(0, 0, :left), Gate(0, 2, :left)])), 2))
  tab = open_on_save(text)
  expect not has_notice(tab) and bolted_count(tab) == gates
}

test "the notice goes for good when it's dismissed, a gate is bolted on or a game is started" {
  tab = open_on_save("junk")
  expect has_notice(tab)
  controls: List<Text> =
    each(["Dismiss"], [hole("6 D←E")], ["New game", "New deal"], ["New game", "Same deal"])
  for control in controls { tab.click(control) }
  expect not has_notice(tab)
  tab.press("ctrl+z")
  expect not has_notice(tab) and tab.stored(:local, "sitting.unread") == "junk"
}

test "Undo and playing on leave the notice up, until a gate is bolted on" {
  tab = open_on_save("junk")
  expect has_notice(tab)
  save_elsewhere(tab, long_game(8))
  tab.click("Undo")
  expect bolted_count(tab) == 7 and has_notice(tab)
  tab.click(line("2 B→C"))
  wait(2s)
  tab.click("Play on from here")
  expect saved_game(tab) == long_game(4) and scores(tab) == ["17", "24"] and has_notice(tab)
  tab.click(hole("3 B←C"))
  expect scores(tab) == ["22", "19"] and not has_notice(tab)
}

test "a better gate counts as one that's bolted on" {
  tab = open_on_save("junk")
  tab.store(:local, "sitting", save_with(long_game(12).machine.gates))
  for control in ["Skip to the result", "Show me"] { tab.click(control) }
  expect has_notice(tab)
  tab.click("Play 1 F←G instead")
  expect not has_notice(tab)
}

test "the notice outlasts everything short of that, and the keys can play under it" {
  tab = open_on_save("junk")
  for control in ["New game", "Cancel", "Rules", "Back to the game"] { tab.click(control) }
  tab.focus(css("#machine"))
  for key in ["enter", "3", "down", "space", "escape", "ctrl+z", "down"] { tab.press(key) }
  wait(10m)
  expect has_notice(tab)
  tab.press("enter")
  expect not has_notice(tab) and bolted_count(tab) == 1
}

test "another tab's gate and the opponent's answer leave the notice up" {
  tab = open_on_save("junk")
  other = open_tab("/")
  expect not has_notice(other)
  other.click(hole("6 D←E"))
  other.close()
  wait(3s)
  expect bolted_count(tab) == 2 and has_notice(tab)
}

test "while the new deal can't be saved, each visit says that the game was lost" {
  tab = open_blank_tab()
  tab.store(:local, "sitting", "junk")
  tab.set_storage_full(true)
  tab.visit("/")
  expect has_notice(tab)
  tab.reload()
  expect has_notice(tab) and tab.stored(:local, "sitting") == "junk"
}

test "a page that's open when its save is damaged goes on, and says nothing" {
  tab = open_game(game_of(staircase))
  tab.store(:local, "sitting", "junk")
  wait(1s)
  expect not has_notice(tab) and bolted_count(tab) == 3
  tab.click(hole("6 A←B"))
  expect not has_notice(tab) and saved_game(tab) == game_of(staircase + [Gate(5, 0, :left)])
}
