// What the ledger's lines say. Choosing one is in looking_back.tests.
import test_tabs { css, wait }
import ../rules/gate { Gate }
import ../rules/samples { game_of, long_game, second_deal, staircase }
import ./support/driving { against, hole, line, open_game }

with test_tabs

// Each line's clerk, gate and gain.
const line_parts = css(".ledger :is(.clerk, b, strong)")

test "the ledger has what each gate did at the time, newest first" {
  tab = open_game(game_of(staircase + [Gate(0, 5, :right), Gate(5, 1, :right)]))
  expect tab.texts(css(".ledger b")) == ["6 B→C", "1 F→G", "4 C←D", "3 D→E", "2 E→F"]
  expect tab.texts(css(".ledger strong")) == ["−2", "+13", "+7", "0", "0"]
  expect tab.texts(css(".ledger .azure b")) == ["1 F→G", "3 D→E"]
}

test "the ledger names you and the opponent" {
  tab = open_game(game_of([], dealt: second_deal), seating: against(:senior))
  tab.click(hole("1 D→E"))
  wait(2s)
  expect tab.texts(line_parts) == ["Mrs. Quill", "1 G←H", "+3", "You", "1 D→E", "−4"]
}

test "between friends, the ledger names the clerks by their colors" {
  tab = open_game(game_of([], dealt: second_deal))
  for name in ["1 D→E", "1 G←H"] { tab.click(hole(name)) }
  expect tab.texts(line_parts) == ["Azure", "1 G←H", "+3", "Rose", "1 D→E", "−4"]
}

test "each line starts with its gate's number, in the order of play, and the deal has none" {
  tab = open_game(long_game(12))
  expect tab.texts(css(".ledger button > :first-child"))
    == ["12", "11", "10", "9", "8", "7", "6", "5", "4", "3", "2", "1", "The deal"]
  expect tab.texts(css(".ledger li:nth-child(6) :is(.turn, b)")) == ["7", "3 F←G"]
  tab.click(line("3 F←G"))
  expect tab.is_visible("Looking back: gate 7 of 12")
  tab.click("Undo")
  expect tab.texts(css(".ledger .turn"))[..2] == ["11", "10"]
}
