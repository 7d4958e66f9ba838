import test_tabs { BrowserTab, css, wait }
import ./driving {
  against, arrivals, bolted_count, desk, line, open_game, outlined, saved_game, scores, socket,
}
import ./rules/game { Game }
import ./rules/samples { game_of, gates_named, long_game, second_deal }

with test_tabs

// The long game, with another gate at this turn.
fn long_game_with(name: Str, turn: Int) -> Game {
  var gates = long_game(12).machine.gates
  gates[turn] = gates_named(name)[0]
  game_of(gates, dealt: second_deal)
}

test "the better gate is outlined whatever the switch says, and can't be played on the machine" {
  tab = open_game(long_game(11))
  if each(false, true) { tab.click("Search for upsets") }
  tab.click(socket("4 F→G"))
  tab.click("Skip to the result")
  saved = tab.stored(:local, "sitting")
  expect outlined(tab) is none
  tab.click("Show me")
  for _ in 0..2 {
    expect bolted_count(tab) == 6 and arrivals(tab) == "71483652" and scores(tab) == ["17", "24"]
    expect outlined(tab) == "1 F←G" and tab.count(css(".held, .rerouted, .promised")) == 0
    expect tab.attribute(css(".reply.rose"), "transform") == "translate(630 112)"
    expect tab.attribute(css(".reply .arrow"), "transform") == "translate(0 60) scale(-1 1)"
    tab.click(socket("1 F←G"))
    tab.press_in(css("#machine"), "enter")
  }

  tab.click("Back")
  expect desk(tab)[0] == "Looking back: gate 5 of 12" and outlined(tab) is none
  tab.click("Forward")
  tab.press("escape")
  expect desk(tab)[0] == "Azure wins, 24 to 17" and outlined(tab) is none
  expect tab.stored(:local, "sitting") == saved
}

test "the winner's better gate is outlined too, behind every number" {
  tab = open_game(long_game(12))
  tab.click(line("2 G→H"))
  expect outlined(tab) == "4 F→G" and tab.count(css(".reply.azure")) == 1
  expect tab.count(css(".reply ~ .gate")) == 9
    and tab.count(css(":is(.gate, .arrival, .invitation) ~ .reply")) == 0
}

test "there's no better gate before the result" {
  tab = open_game(long_game(11))
  tab.click(line("2 G→H"))
  expect desk(tab)[0] == "Looking back: gate 9 of 11" and outlined(tab) is none
}

test "the first gate's better gate is outlined on the empty machine" {
  tab = open_game(long_game_with("1 D→E", 0))
  for control in ["Skip to the result", "The deal"] { tab.click(control) }
  expect outlined(tab) == "1 B←C" and bolted_count(tab) == 0 and scores(tab) == ["21", "20"]
}
