// What fits on which screen, and that nothing overlaps there.
import test_tabs { BoundingBox, BrowserTab, css }
import ../rules/ballroom { Clerk }
import ../rules/gate { Gate }
import ../rules/opponent { Opponent }
import ../rules/samples { all_but_one, game_of, gates_named, long_game, second_deal }
import ../rules/seating { Seating }
import ./support/driving { against, hole, open_game, open_on_save }
import ./support/reading { bolted_count, saved_game }

with test_tabs

fn expect_apart(parts: [BoundingBox]) {
  for i, part in parts { expect not parts[..i].any(other => other.overlaps(part)) }
}

fn expect_on_first_screen(parts: [BoundingBox], width: Int, height: Int) {
  for part in parts {
    expect part.x >= 0.0 and part.x + part.width <= F64(width)
    expect part.y >= 0.0 and part.y + part.height <= F64(height)
  }

  expect_apart(parts)
}

fn expect_game_fits(tab: BrowserTab, width: Int, height: Int) {
  parts =
    tab.bounding_boxes(css("#machine, h1, nav button, .notice, .score, .balance, .desk button"))
  expect_on_first_screen(parts, width, height)
  expect not tab.overflows_horizontally(css("html, .score, .score header, .desk button"))
}

test "a gate can be tried and bolted on without scrolling, on the smallest sideways phones too" {
  set_time_limit(120s)
  (width, height) = each((568, 320), (640, 280), (640, 360), (844, 390))
  tab = open_game(long_game(8), has_touch: true)
  tab.resize(width, height)
  tab.tap(hole("1 D←E"))
  expect_game_fits(tab, width, height)
  tab.tap("Bolt it on")
  expect saved_game(tab).turn() == 9
}

// These are on both sides of each size at which the styles change.
const widths = [568, 600, 639, 640, 667, 740, 895, 896, 1024, 1200]
const heights = [280, 300, 320, 351, 352, 383, 384, 511, 512, 575, 576]

test "it all fits any sideways phone that's at least 568 by 320 or 640 by 280" {
  set_time_limit(120s)
  tab = open_game(long_game(8), seating: against(:senior), has_touch: true)
  if each(false, true) {
    tab.store(:local, "sitting", "junk")
    tab.reload()
    expect tab.count(css(".notice")) == 1
  }

  tab.tap(hole("6 F←G"))
  for height in heights {
    for width in widths {
      if width <= height or (width < 640 and height < 320) { continue }
      tab.resize(width, height)
      expect_game_fits(tab, width, height)

      // The machine doesn't get there by being too small to play on.
      expect tab.bounding_box(css("#machine")).height >= 240.0
    }
  }
}

test "on a sideways phone, the machine, both scores and the button fit the first screen" {
  (width, height) = each((844, 390), (640, 360), (932, 430))
  tab = open_game(long_game(9), has_touch: true)
  tab.resize(width, height)
  for is_trying in [false, true] {
    if is_trying { tab.tap(hole("5 C←D")) }
    parts = tab.bounding_boxes(css("#machine, .score, h1, nav")) + [tab.bounding_box("Bolt it on")]
    expect_on_first_screen(parts, width, height)
  }

  expect tab.bounding_box(css("#machine")).height >= 0.75 * F64(height)
  tab.tap("Bolt it on")
  expect bolted_count(tab) == 10 and not tab.overflows_horizontally(css("html"))
}

test "on a sideways phone, the desk's five buttons and its warning fit the first screen" {
  tab = open_game(long_game(12), has_touch: each(false, true))
  tab.resize(844, 390)
  for control in ["Skip to the result", "Show me"] { tab.click(control) }
  expect tab.count(css(".desk button")) == 5
  expect tab.texts(css(".caution")) == ["Playing on from here drops 6 gates for good."]
  parts = tab.bounding_boxes(css("h1, #machine, .score, .desk :is(h2, p, button)"))
  expect_on_first_screen(parts, 844, 390)
}

test "720 by 540 is a sideways phone with a touch screen, and a small window without one" {
  has_touch = each(false, true)
  tab = open_game(long_game(8), has_touch: has_touch)
  tab.resize(720, 540)
  machine = tab.bounding_box(css("#machine"))
  (scoreboard, card) = (tab.bounding_box(css(".scoreboard")), tab.bounding_box(css(".desk")))
  if has_touch {
    expect machine.x + machine.width <= min(scoreboard.x, card.x)
    expect_on_first_screen([machine, scoreboard, card], 720, 540)
  } else {
    expect scoreboard.y + scoreboard.height <= machine.y and machine.y + machine.height <= card.y
  }
}

fn expect_ledger_fits_narrow_phone(tab: BrowserTab) {
  tab.resize(320, 640)
  parts = tab.bounding_boxes(css(".ledger button > :not(:empty)"))
  expect parts.size >= 6 and parts.all(part => part.x >= 0.0 and part.x + part.width <= 320.0)
  expect_apart(parts)
  expect not tab.overflows_horizontally(css("html, .ledger ol, .ledger li, .ledger li *"))
}

test "a ledger of two gates fits a narrow phone" {
  tab = open_game(
    game_of(gates_named("1 D→E, 1 G←H"), dealt: second_deal),
    seating: against(:senior),
  )
  expect_ledger_fits_narrow_phone(tab)
}

test "a full ledger fits a narrow phone, with any opponent as either clerk" {
  (opponent, name) = each(
    (Opponent.apprentice, "Pip"),
    (Opponent.senior, "Mrs. Quill"),
    (Opponent.postmaster, "Old Brass"),
  )
  person = each(Clerk.rose, Clerk.azure)
  tab = open_game(game_of(all_but_one + [Gate(0, 5, :right)]), seating: Seating {
    person,
    opponent,
  })

  expect tab.texts(css(".ledger .{person.name} .clerk")) == List.filled(6, "You")
  expect tab.texts(css(".ledger .{person.other().name} .clerk")) == List<Text>.filled(6, name)

  // The last gate has the longest kind of line.
  expect tab.texts(css(".ledger li:first-child button > :not(.clerk)"))
    == ["12", "1 F→G", "changes 6 comparisons", "+13"]
  expect_ledger_fits_narrow_phone(tab)
}

test "the longest line fits a narrow phone in a touch screen's larger type" {
  game = game_of(all_but_one + [Gate(0, 5, :right)])
  tab = open_game(game, seating: against(:senior), has_touch: true)
  tab.click("Skip to the result")
  expect_ledger_fits_narrow_phone(tab)
}

fn expect_desk_and_ledger_fit(tab: BrowserTab) {
  expect_apart(tab.bounding_boxes(css(".desk :is(h2, p, button), .ledger button > :not(:empty)")))
  expect not tab.overflows_horizontally(css("html, .desk, .desk button, .ledger ol, .ledger li *"))
}

test "the result, the slips and looking back fit the screen, and Forward stays under the pointer" {
  set_time_limit(120s)

  // A touch screen gets larger type.
  (width, height) = each((320, 640), (375, 812), (568, 320), (640, 360), (1280, 1200))
  tab = open_game(long_game(12), seating: against(:senior), has_touch: width < 1280)
  tab.resize(width, height)
  tab.click("Skip to the result")
  expect_desk_and_ledger_fit(tab)
  tab.click("Show me")
  expect_desk_and_ledger_fit(tab)
  forward = tab.bounding_box("Forward")
  for _ in 0..4 {
    tab.click("Forward")
    expect tab.bounding_box("Forward") == forward
  }
}

test "the notice is on the first screen, and clear of the machine" {
  (width, height) = each((320, 480), (800, 360), (1280, 800))
  tab = open_on_save("junk")
  tab.resize(width, height)
  notice = tab.bounding_box(css(".notice"))
  expect notice.y >= 0.0 and notice.y + notice.height <= F64(height)
  expect not notice.overlaps(tab.bounding_box(css("#machine")))
  expect not tab.overflows_horizontally(css("html, .notice"))
}
