// What a key does when it's held down.
import test_tabs { css, wait }
import ../rules/samples { game_of, gates_named, long_game, second_deal, two_gates_in }
import ../state/commands
import ./support/driving { against, friends, hold, line, open_game }
import ./support/reading { bright, headline, saved_game, scores }

with test_tabs

test "holding the Undo keys takes back one gate, and the next press takes back another" {
  keys = each("ctrl+z", "meta+z")
  tab = open_game(long_game(12))
  hold(tab, keys, repeats: 30)
  expect saved_game(tab) == long_game(11) and scores(tab) == ["19", "22"]
  expect headline(tab) == "Azure’s turn"
  tab.press(keys)
  expect saved_game(tab) == long_game(10) and scores(tab) == ["16", "25"]
  expect headline(tab) == "Rose’s turn"
}

test "against an opponent, holding them goes back one of a person's turns" {
  gates = gates_named("1 F←G, 1 C←D, 2 C→D, 3 C←D, 6 C→D, 4 B←C, 4 D→E, 5 D←E, 5 B→C, 2 F→G")
  last_round = gates_named("4 F←G, 3 G←H")
  tab = open_game(game_of(gates + last_round, dealt: second_deal), seating: against(:senior))
  hold(tab, "ctrl+z", repeats: 30)
  wait(2s)
  expect saved_game(tab) == game_of(gates, dealt: second_deal)
  expect scores(tab) == ["21", "20"] and headline(tab) == "Your turn"
}

test "a held arrow still steps all the way back to the deal" {
  tab = open_game(long_game(12))
  tab.click(line("4 F→G"))
  tab.focus(css("#machine"))
  hold(tab, "left", repeats: 30)
  expect headline(tab) == "Looking back: the deal" and saved_game(tab) == long_game(12)
}

test "held down, any of the page's keys leaves the save that one press does" {
  set_time_limit(120s)
  (focused, is_looking_back) =
    each((css("#machine"), false), (css("#machine"), true), ("Undo", false))
  seating = each(friends, against(:apprentice))
  tab = open_game(long_game(8), seating: seating)
  tab.click("Search for upsets")
  saved = tab.stored(:local, "sitting")
  for command in commands.anywhere + commands.on_machine {
    keys = command.keys.replace("mod", "ctrl")
    saves = [0, 3].map(repeats => {
      tab.store(:local, "sitting", saved)
      if is_looking_back { tab.press_in(line("2 B→C"), "enter") }
      tab.focus(focused)
      hold(tab, keys, repeats: repeats)
      tab.press("escape")
      saved_game(tab)
    })

    expect saves[1] == saves[0]
    if command.id is :undo {
      tab.store(:local, "sitting", saved)
      tab.click("Undo")
      expect saves[1] == saved_game(tab)
    }
  }
}

test "a number key that's held down keeps its thread, and an arrow still repeats" {
  tab = open_game(two_gates_in)
  tab.focus(css("#machine"))
  tab.key_down("3")
  tab.key_repeat("3")
  tab.key_up("3")
  tab.key_down("down")
  for _ in 0..2 { tab.key_repeat("down") }
  expect bright(tab) == "3" and headline(tab) == "Gate 3 D←E"
}
