// A press that starts the looking back can leave another button under the finger: "Show me" changes
// the desk, and a ledger line can scroll the page. A second press there must drop no gate.
import random
import test_tabs { BrowserTab, css, wait }
import ../rules/samples { long_game }
import ./support/driving { click_without_moving, open_game }
import ./support/reading { arrivals, headline, saved_game, scores }

with test_tabs

// A point of the screen, whatever scrolls under it.
data Spot { x: F64, y: F64 }

fn middle_of(tab: BrowserTab, target: Str) -> Spot {
  box = tab.bounding_box(target)
  Spot { x: box.x + box.width / 2.0, y: box.y + box.height / 2.0 }
}

fn put_finger_on(tab: BrowserTab, spot: Spot) {
  page = tab.bounding_box(css("html"))
  tab.finger_down(css("html"), spot.x - page.x, spot.y - page.y)
}

fn tap_at(tab: BrowserTab, spot: Spot) {
  put_finger_on(tab, spot)
  tab.finger_up()
}

fn click_at(tab: BrowserTab, spot: Spot) {
  page = tab.bounding_box(css("html"))
  tab.point_at(css("html"), spot.x - page.x, spot.y - page.y)
  click_without_moving(tab)
}

fn line_number(number: Int, gates: Int) -> Text {
  css(".ledger li:nth-child({gates - number + 1}) button")
}

fn open_at_foot(gates: Int, width: Int, height: Int) -> BrowserTab {
  tab = open_game(long_game(gates), has_touch: true)
  tab.set_frame_rate(5)
  tab.resize(width, height)
  if gates == 12 { tab.tap("Skip to the result") }
  tab.scroll_by(css("#machine"), 0, 2000)
  wait(1s)
  tab
}

test "a second tap on line 5 leaves the page looking back, and the game whole" {
  set_time_limit(120s)
  tab = open_at_foot(12, 390, 664)
  spot = middle_of(tab, line_number(5, 12))
  tap_at(tab, spot)
  wait(each(200ms, 600ms, 900ms))
  tap_at(tab, spot)
  expect saved_game(tab) == long_game(12) and headline(tab) == "Looking back: gate 5 of 12"
  expect arrivals(tab) == "41783652" and scores(tab) == ["22", "19"]
  tab.reload()
  expect saved_game(tab) == long_game(12)
}

test "nor does it drop gates on a taller phone, or in an unfinished game" {
  set_time_limit(120s)
  (gates, height, number) = each((12, 844, 9), (8, 664, 5), (8, 664, 6))
  tab = open_at_foot(gates, 390, height)
  spot = middle_of(tab, line_number(number, gates))
  tap_at(tab, spot)
  wait(600ms)
  tap_at(tab, spot)
  expect saved_game(tab) == long_game(gates)
}

test "two seconds later, one tap plays on from there" {
  tab = open_at_foot(12, 390, 664)
  tap_at(tab, middle_of(tab, line_number(5, 12)))
  wait(2s)
  tab.tap("Play on from here")
  expect saved_game(tab) == long_game(5) and scores(tab) == ["22", "19"]
  expect headline(tab) == "Azure’s turn"
}

// Chooses line 6, and gives a spot of it that the button with this label is now on.
fn choose_over(tab: BrowserTab, label: Str) -> Spot {
  tab.click(line_number(6, 12))
  spot = middle_of(tab, label)
  tab.press("escape")
  tab.scroll_by(css("html"), 0, 2000)
  wait(1s)
  tab.scroll_by(css("html"), 0, middle_of(tab, line_number(6, 12)).y - spot.y)
  wait(1s)
  tap_at(tab, spot)
  expect middle_of(tab, label) == spot
  spot
}

test "the better gate's button refuses a press that begins within the second, and takes the next" {
  set_time_limit(120s)
  tab = open_at_foot(12, 390, 664)
  spot = choose_over(tab, "Play 1 F←G instead")
  wait(900ms)
  put_finger_on(tab, spot)
  wait(200ms)
  tab.finger_up()
  expect saved_game(tab) == long_game(12)
  tap_at(tab, spot)
  expect saved_game(tab).turn() == 7
}

test "within the second, a button still takes one press somewhere else, or by a key" {
  set_time_limit(120s)
  tab = open_at_foot(12, 390, 664)
  spot = choose_over(tab, "Play 1 F←G instead")
  wait(600ms)
  tap_at(tab, spot)
  if each(false, true) {
    tab.tap("Play on from here")
    expect saved_game(tab) == long_game(6)
  } else {
    tab.press_in("Play 1 F←G instead", "enter")
    expect saved_game(tab).turn() == 7
  }
}

test "Undo refuses it too, if the page scrolls on to put Undo there" {
  set_time_limit(120s)
  tab = open_game(long_game(11), has_touch: true)
  tab.set_frame_rate(5)
  tab.resize(844, 390)
  spot = middle_of(tab, "Undo")
  tab.scroll_by(css("html"), 0, middle_of(tab, line_number(11, 11)).y - spot.y)
  wait(1s)
  tap_at(tab, spot)
  expect headline(tab) == "Looking back: gate 11 of 11"
  tab.scroll_by(css("html"), 0, -2000)
  wait(600ms)
  expect middle_of(tab, "Undo") == spot
  tap_at(tab, spot)
  expect saved_game(tab) == long_game(11)
}

test "no second press on a line's spot changes the game, at any screen, scroll or pace" {
  set_time_limit(120s)
  (width, height, gates, has_touch) = each(
    (320, 568, 12, true),
    (390, 664, 8, true),
    (390, 844, 12, true),
    (412, 732, 9, false),
    (700, 900, 12, false),
    (568, 320, 12, true),
    (844, 390, 12, true),
    (1280, 800, 8, false),
  )
  var rng = random.new(width + height)
  tab = open_game(long_game(gates), has_touch: has_touch)
  tab.set_frame_rate(5)
  tab.resize(width, height)
  if gates == 12 { tab.click("Skip to the result") }
  for _ in 0..12 {
    tab.scroll_by(css("html"), 0, 2000)
    tab.scroll_by(css("html"), 0, -F64(rng.below(2) * rng.below(120)))
    wait(1s)
    in_sight = tab.bounding_boxes(css(".ledger button"))
      .filter(it => it.y >= 0.0 and it.y + it.height <= F64(height - 20))
    line = rng.choice(in_sight) else panic("no line is in sight")
    first = Spot {
      x: line.x + line.width * (0.1 + 0.8 * rng.float()),
      y: line.y + line.height / 2.0,
    }

    // No finger comes down on quite the same pixel.
    second = Spot { x: first.x + F64(rng.below(21) - 10), y: first.y + F64(rng.below(21) - 10) }
    for (spot, pause) in [(first, Duration.from_ms(400 + rng.below(550))), (second, 1s)] {
      if has_touch { tap_at(tab, spot) } else { click_at(tab, spot) }
      wait(pause)
      expect saved_game(tab) == long_game(gates) and headline(tab).starts_with("Looking back")
    }

    tab.press("escape")
  }
}

test "the second click of a double click on a line doesn't drop any gates" {
  tab = open_game(long_game(9))
  tab.resize(320, 568)
  tab.click("The deal")
  button = tab.bounding_box("Play on from here")
  tab.press("escape")
  tab.scroll_by(css("#machine"), 0, 2000)
  wait(1s)

  // The first click scrolls the button to where its line was.
  (x, y) = (button.x + button.width / 2.0, button.y + button.height / 2.0)
  lines = tab.bounding_boxes(css(".ledger button"))
  row = lines.find_where(it => it.y <= y < it.y + it.height) else panic("no line is there")
  target = line_number(9 - row, 9)
  tab.point_at(target, x - lines[row].x, y - lines[row].y)
  tab.double_click(target)
  expect tab.bounding_box("Play on from here") == button and saved_game(tab) == long_game(9)
}

test "a double press on any part of Show me drops no gate" {
  set_time_limit(120s)
  (width, height, scrolled) =
    each((1280, 800, 0), (320, 640, 0), (320, 640, 560), (568, 320, 0), (844, 390, 0))
  tab = open_game(long_game(12), has_touch: width < 1280)
  tab.set_frame_rate(5)
  tab.resize(width, height)
  tab.click("Skip to the result")
  tab.scroll_by(css("#machine"), 0, F64(scrolled))
  wait(1s)
  button = tab.bounding_box("Show me")
  for across in [0.02, 0.5, 0.98] {
    for down in [0.05, 0.95] {
      tab.point_at("Show me", across * button.width, down * button.height)
      tab.double_click("Show me")
      expect saved_game(tab) == long_game(12) and headline(tab) == "Looking back: gate 6 of 12"

      // However slow the second press is, neither button that drops gates is there to take it.
      for label in ["Play on from here", "Play 1 F←G instead"] {
        expect not tab.bounding_box(label).overlaps(button)
      }

      tab.press("escape")
      wait(1s)
    }
  }
}

test "nor does a double press of it by the keys" {
  tab = open_game(long_game(12))
  tab.click("Skip to the result")
  key = each("enter", "space")
  tab.press_in("Show me", key)
  tab.press(key)
  expect saved_game(tab) == long_game(12) and headline(tab) == "Looking back: gate 6 of 12"
}
