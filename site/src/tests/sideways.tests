import test_tabs { BrowserTab, css }
import ../rules/samples { long_game }
import ./support/driving { against, open_game, socket }
import ./support/reading { saved_game }

with test_tabs

fn expect_on_first_screen(tab: BrowserTab, width: Int, height: Int) {
  parts =
    tab.bounding_boxes(css("#machine, h1, nav button, .notice, .score, .balance, .desk button"))
  for i, part in parts {
    expect part.x >= 0.0 and part.x + part.width <= F64(width)
    expect part.y >= 0.0 and part.y + part.height <= F64(height)
    expect not parts[..i].any(other => other.overlaps(part))
  }

  expect not tab.overflows_horizontally(css("html, .score, .score header, .desk button"))
}

test "a gate can be tried and bolted on without scrolling, on the smallest sideways phones too" {
  set_time_limit(120s)
  (width, height) = each((568, 320), (640, 280), (640, 360), (844, 390))
  tab = open_game(long_game(8), has_touch: true)
  tab.resize(width, height)
  tab.tap(socket("1 D←E"))
  expect_on_first_screen(tab, width, height)
  tab.tap("Bolt it on")
  expect saved_game(tab).turn() == 9
}

// These are on both sides of each size at which the styles change.
const widths = [568, 600, 639, 640, 667, 740, 895, 896, 1024, 1200]
const heights = [280, 300, 320, 351, 352, 383, 384, 511, 512, 575, 576]

test "it all fits any sideways phone that's at least 568 by 320 or 640 by 280" {
  set_time_limit(120s)
  tab = open_game(long_game(8), seating: against(:senior), has_touch: true)
  if each(false, true) {
    tab.store(:local, "sitting", "junk")
    tab.reload()
    expect tab.count(css(".notice")) == 1
  }

  tab.tap(socket("6 F←G"))
  for height in heights {
    for width in widths {
      if width <= height or (width < 640 and height < 320) { continue }
      tab.resize(width, height)
      expect_on_first_screen(tab, width, height)

      // The machine doesn't get there by being too small to play on.
      expect tab.bounding_box(css("#machine")).height >= 240.0
    }
  }
}
