import test_tabs { BrowserTab, css }
import ./driving { open_game, saved_game, socket }
import ./rules/samples { long_game }

with test_tabs

fn expect_on_first_screen(tab: BrowserTab, width: Int, height: Int) {
  parts = tab.bounding_boxes(css("#machine, h1, nav button, .score, .balance, .desk button"))
  for i, part in parts {
    expect part.x >= 0.0 and part.x + part.width <= F64(width)
    expect part.y >= 0.0 and part.y + part.height <= F64(height)
    expect not parts[..i].any(other => other.overlaps(part))
  }

  expect not tab.overflows_horizontally(css("html, .score, .score header, .desk button"))
}

test "a gate can be tried and bolted on without scrolling, on the smallest sideways phones too" {
  set_time_limit(120s)
  (width, height) = each((568, 320), (640, 280), (640, 360), (844, 390))
  tab = open_game(long_game(8), has_touch: true)
  tab.resize(width, height)
  tab.tap(socket("1 D←E"))
  expect_on_first_screen(tab, width, height)
  tab.tap("Bolt it on")
  expect saved_game(tab).turn() == 9
}
