import test_tabs { BrowserTab, css, wait }
import ../rules/ballroom { Clerk }
import ../rules/gate { Gate }
import ../rules/opponent { Opponent }
import ../rules/samples { all_but_one, game_of, long_game, second_deal }
import ../rules/seating { Seating }
import ./support/driving { against, line, open_game, socket }

with test_tabs

// Each line's clerk, gate and gain.
const line_parts = css(".ledger :is(.clerk, b, strong)")

fn expect_whole_on_a_phone(tab: BrowserTab) {
  tab.resize(320, 640)
  parts = tab.bounding_boxes(css(".ledger button > :not(:empty)"))
  expect parts.size >= 6
  for i, part in parts {
    expect part.x >= 0.0 and part.x + part.width <= 320.0
    expect not parts[..i].any(other => other.overlaps(part))
  }

  expect not tab.overflows_horizontally(css("html, .ledger ol, .ledger li, .ledger li *"))
}

test "the ledger names you and the opponent" {
  tab = open_game(game_of([], dealt: second_deal), seating: against(:senior))
  tab.click(socket("1 D→E"))
  wait(2s)
  expect tab.texts(line_parts) == ["Mrs. Quill", "1 G←H", "+3", "You", "1 D→E", "−4"]
  expect_whole_on_a_phone(tab)
}

test "between friends, the ledger names the clerks by their colors" {
  tab = open_game(game_of([], dealt: second_deal))
  for name in ["1 D→E", "1 G←H"] { tab.click(socket(name)) }
  expect tab.texts(line_parts) == ["Azure", "1 G←H", "+3", "Rose", "1 D→E", "−4"]
}

test "each line starts with its gate's number, in the order of play, and the deal has none" {
  tab = open_game(long_game(12))
  expect tab.texts(css(".ledger button > :first-child"))
    == ["12", "11", "10", "9", "8", "7", "6", "5", "4", "3", "2", "1", "The deal"]
  expect tab.texts(css(".ledger li:nth-child(6) :is(.turn, b)")) == ["7", "3 F←G"]
  tab.click(line("3 F←G"))
  expect tab.is_visible("Looking back: gate 7 of 12")
  tab.click("Undo")
  expect tab.texts(css(".ledger .turn"))[..2] == ["11", "10"]
}

test "a full ledger fits a narrow phone, with any opponent as either clerk" {
  (opponent, name) = each(
    (Opponent.apprentice, "Pip"),
    (Opponent.senior, "Mrs. Quill"),
    (Opponent.postmaster, "Old Brass"),
  )
  person = each(Clerk.rose, Clerk.azure)
  tab = open_game(game_of(all_but_one + [Gate(0, 5, :right)]), seating: Seating {
    person,
    opponent,
  })

  expect tab.texts(css(".ledger .{person.name} .clerk")) == List.filled(6, "You")
  expect tab.texts(css(".ledger .{person.other().name} .clerk")) == List<Text>.filled(6, name)

  // The last gate has the longest kind of line.
  expect tab.texts(css(".ledger li:first-child button > :not(.clerk)"))
    == ["12", "1 F→G", "changes 6 comparisons", "+13"]
  expect_whole_on_a_phone(tab)
}

test "the longest line fits a narrow phone in a touch screen's larger type" {
  game = game_of(all_but_one + [Gate(0, 5, :right)])
  tab = open_game(game, seating: against(:senior), has_touch: true)
  tab.click("Skip to the result")
  expect_whole_on_a_phone(tab)
}
