import json
import test_tabs { BrowserTab, css, open_blank_tab, open_tab, wait }
import ./rules/gate { Gate }
import ./rules/samples { game_of, staircase }
import ./tests/support/driving { against, foot_y, open_game, socket, thread_end, top_y }
import ./tests/support/reading { arrivals, bar, bolted_count, bright, scores }

with test_tabs

test "a first visit shows a fair deal over an empty machine" {
  tab = open_tab("/")
  expect tab.texts(css(".invitation")).sorted() == ["1", "2", "3", "4", "5", "6", "7", "8"]
  expect tab.count(css("#machine .thread.rose")) == 4
    and tab.count(css("#machine .thread.azure")) == 4
  expect tab.count(css("#machine .gate")) == 0 and tab.count(css(".hole")) == 42
  expect tab.texts(css(".slot .points")) == ["1", "4", "6", "13", "9", "5", "3", "0"]
  expect scores(tab) == ["21", "20"] and tab.is_visible("How a gate works")
}

test "pointing at a place previews its gate, and pointing away puts everything back" {
  tab = open_game(game_of([]))
  tab.hover(socket("6 D←E"))
  expect arrivals(tab) == "52714386" and tab.count(css(".rerouted")) == 2
  expect scores(tab) == ["21", "20"] and tab.texts(css(".promised")) == ["→ 25", "→ 16"]
  expect tab.texts(css(".slot.rose .points")) == ["1", "6", "13", "5"]
  expect bar(tab) == [25, 16]
  tab.hover(css("h1"))
  expect arrivals(tab) == "52741386" and tab.count(css(".rerouted, .promised, #machine .gate")) == 0
}

test "a click bolts the gate on, and passes the turn" {
  tab = open_game(game_of([]))
  tab.click(socket("6 D←E"))
  expect scores(tab) == ["25", "16"] and tab.count(css(".hole")) == 39
  expect tab.count(css(".score.azure.to-move")) == 1 and tab.count(css(".to-move")) == 1
  expect tab.count(css(".rose .used")) == 1 and tab.count(css(".azure .used")) == 0
}

test "a gate can't go on another, or beside one at the same height" {
  tab = open_game(game_of([]))
  tab.double_click(socket("3 D←E"))
  for name in ["3 D→E", "3 C←D", "3 E→F"] { tab.click(socket(name)) }
  expect bolted_count(tab) == 1
  tab.click(socket("3 F→G"))
  expect bolted_count(tab) == 2
}

test "the threads, the gates and the curtains show what really happens" {
  tab = open_game(game_of([Gate(2, 4, :right), Gate(0, 5, :right), Gate(5, 0, :left)]))

  // The 8 starts in chute G, at 680, and moves a chute to the left at heights 1 and 3.
  expect tab.attribute(css(".thread.azure[data-invitation='8'] .silk"), "d")
    == "M 680 42"
      + " V 118 C 680 141 580 141 580 164 V 206 C 580 229 580 229 580 252"
      + " V 294 C 580 317 480 317 480 340 V 382 C 480 405 480 405 480 428"
      + " V 470 C 480 493 480 493 480 516 V 558 C 480 581 480 581 480 604 V 722"
  expect tab.texts(css(".gate .lower")) == ["1", "3", "2"]
  expect tab.texts(css(".gate .higher")) == ["8", "8", "5"]
  expect tab.attribute(css("[data-gate='3 E→F']"), "transform") == "translate(530 288)"
  expect tab.attribute(css("[data-gate='3 E→F'] .lower"), "transform") == "translate(50 60)"
  expect tab.attribute(css("[data-gate='6 A←B'] .lower"), "transform") == "translate(-50 60)"
  expect tab.attribute(css("[data-gate='6 A←B'] .arrow"), "transform")
    == "translate(0 60) scale(-1 1)"
  expect tab.texts(css(".slot.rose .name")) == ["Terrace", "Banquet", "Orchestra", "Card room"]
}

test "a game outlasts a reload, and is the same in a second tab" {
  tab = open_game(game_of([]))
  tab.click(socket("6 D←E"))
  tab.reload()
  other = open_tab("/")
  expect arrivals(tab) == "52714386" and arrivals(other) == "52714386"

  // One tab takes the place that the other is about to use.
  tab.hover(socket("1 A←B"))
  other.click(socket("1 B→C"))
  tab.click(socket("1 A←B"))
  expect arrivals(tab) == "57214386" and bolted_count(tab) == 2
}

test "a first visit's deal outlasts a reload before any gate is played" {
  tab = open_tab("/")
  dealt = arrivals(tab)
  tab.reload()
  expect arrivals(tab) == dealt
}

fn expect_same_in_new_tab(tab: BrowserTab) {
  game_and_players = css(".invitation, .arrival, .ledger b, .score h2")
  shown = tab.texts(game_and_players)
  other = open_tab("/")
  expect other.texts(game_and_players) == shown
  other.close()
}

type Step = play | let_opponent_move | undo | new_deal | same_deal_as_azure

test "whatever game the page shows is the one that it has saved" {
  set_time_limit(120s)
  tab = open_tab("/")
  for (key, text) in [("sound", "false"), ("hints", "false")] { tab.store(:local, key, text) }
  if each(false, true) {
    tab.store(:local, "sitting", "damaged")
    tab.reload()
  }

  expect_same_in_new_tab(tab)
  first = each(0..Step.all.size)
  for step in Step.all[first..] + Step.all[..first] {
    match step {
      :play => tab.click(socket("6 D←E"))
      :undo => tab.press("ctrl+z")
      :new_deal => for control in ["New game", "New deal"] { tab.click(control) }
      :same_deal_as_azure => for control in ["New game", "Azure", "Same deal"] {
        tab.click(control)
      }
      :let_opponent_move => wait(2s)
    }

    expect_same_in_new_tab(tab)
  }
}

// The JSON for this many gates, none of which share a chute at a height.
fn gates_apart(count: Size) -> Text {
  List.filled_by(count, i => json.encode(Gate(i / 4, i % 4 * 2, :left))).join(",")
}

test "a saved game that breaks a rule is set aside" {
  gate = `{"height":0,"left":3,"mark":"left"}`
  (deal, gates, expected) = each(
    ("5,2,7,4,1,3,8,6", "{gate}", 1),
    ("5,5,7,4,1,3,8,6", "{gate}", 0),
    ("5,2,7,4,1,3,8,6", "{gate},{gate.replace("3", "4")}", 0),
    ("5,2,7,4,1,3,9,6", "{gate}", 0),
    ("5,2,7,4,1,3,8", "{gate}", 0),
    ("5,2,7,4,1,3,8,6", "{gate.replace("3", "7")}", 0),
    ("5,2,7,4,1,3,8,6", "{gate.replace("0", "6")}", 0),
    ("5,2,7,4,1,3,8,6", "{gate.replace("}", "")}", 0),
    ("5,2,7,4,1,3,8,6", gates_apart(12), 12),
    ("5,2,7,4,1,3,8,6", gates_apart(13), 0),
  )
  tab = open_tab("/")
  tab.store(
    :local,
    "sitting",
    `{"game":{"deal":[`
      + deal
      + `],"machine":{"gates":[`
      + gates
      + `]}},"seating":{"person":"rose"}}`,
  )
  tab.reload()
  expect bolted_count(tab) == expected
  expect tab.texts(css(".invitation")).sorted().join("") == "12345678"
}

test "a save that can't be read is kept, and isn't written over until the page is opened again" {
  tab = open_game(game_of(staircase))
  tab.store(:local, "sitting", "from a newer version")
  wait(1s)
  expect tab.stored(:local, "sitting") == "from a newer version"
  tab.reload()
  expect tab.stored(:local, "sitting.unread") == "from a newer version"
}

test "a first visit can be played when the browser can't save it" {
  tab = open_blank_tab()
  tab.set_storage_full(true)
  tab.visit("/")
  tab.click(socket("6 D←E"))
  wait(2s)
  expect bolted_count(tab) == 2
}

test "the game goes on when the browser can't save it" {
  tab = open_game(game_of([]))
  tab.set_storage_full(true)
  tab.click(socket("6 D←E"))
  tab.click(socket("1 B→C"))
  expect bolted_count(tab) == 2
}

test "pointing at either end of a thread dims the others" {
  tab = open_game(game_of([Gate(0, 0, :left)]))
  (y, number) = each((top_y, "5"), (foot_y, "2"))
  tab.hover(thread_end(0, y))
  expect bright(tab) == number
  tab.hover(css("h1"))
  expect tab.count(css(".dimmed")) == 0
}

test "the foot of a thread follows the gate that's being tried" {
  tab = open_game(game_of(staircase))
  tab.click("Try 1 F→G")
  tab.hover(thread_end(3, foot_y))
  expect bright(tab) == "8"
}

test "pointing at the royal box follows the invitation that the opponent sends there" {
  tab = open_game(game_of(staircase), seating: against(:apprentice))
  tab.hover(thread_end(3, foot_y))
  expect bright(tab) == "7"
  wait(3s)
  expect arrivals(tab) == "52784136"
  expect bright(tab) == "8"
}
