// The slips and the turning point.
import test_tabs { BrowserTab, css, wait }
import ../rules/samples { flawless_game, long_game }
import ./support/driving { against, hole, line, open_game }
import ./support/reading { bolted_count, desk, headline, saved_game, scores }

with test_tabs

// What each gate's line says of its slip, in the order of play.
fn slips(tab: BrowserTab) -> List<Text> {
  List.filled_by(tab.count(css(".ledger b")), i => {
    tab.texts(css(".ledger li:nth-last-child({i + 2}) .slip")).join("")
  })
}

fn open_on_result() -> BrowserTab {
  tab = open_game(long_game(12))
  tab.click("Skip to the result")
  tab
}

test "the slips come with the result, whatever the switch says, and not before" {
  tab = open_game(long_game(11))
  tab.set_frame_rate(5)
  if each(false, true) { tab.click("Search for upsets") }
  tab.click(line("4 B→C"))
  expect tab.count(css(".slip")) == 0 and not tab.has_text(css(".desk"), "slip")
  tab.press("escape")
  tab.click(hole("4 F→G"))
  wait(6s)
  expect tab.count(css(".slip")) == 0 and not tab.has_text(css(".desk"), "slip")
  wait(2s)
  expect slips(tab)
    == ["", "", "slip 2", "slip 1", "", "", "slip 2", "slip 1", "", "slip 5", "", ""]
  expect desk(tab)[2..] == ["The turning point was gate 7, 3 F←G, a slip of 2 points."]
}

test "Show me looks back at the position before the turning point, and the fall isn't rerun" {
  tab = open_on_result()
  tab.click("Show me")
  expect scores(tab) == ["17", "24"] and bolted_count(tab) == 6
  expect desk(tab) == [
    "Looking back: gate 6 of 12",
    "Azure bolted on 4 B→C. It wins 5 points, and changes 1 comparison below.",
    "Next came a slip: 3 F←G keeps −3 where 1 F←G keeps −1.",
    "Playing on from here drops 6 gates for good.",
  ]
  tab.click("Back")
  expect not tab.has_text(css(".desk"), "slip") and tab.count(css(".slip")) == 5
  tab.click(line("2 G→H"))
  expect desk(tab)[2] == "Next came a slip: 5 C←D keeps −5 where 4 F→G keeps 0."

  tab.click("Return to the game")
  for _ in 0..2 {
    expect headline(tab) == "Azure wins, 24 to 17" and scores(tab) == ["17", "24"]
    wait(1s)
  }
}

test "playing on from the turning point puts the slips away" {
  tab = open_on_result()
  for control in ["Show me", "Play on from here"] { tab.click(control) }
  for _ in 0..2 {
    expect headline(tab) == "Rose’s turn" and slips(tab) == List<Text>.filled(6, "")
    expect saved_game(tab) == long_game(6) and scores(tab) == ["17", "24"]
    tab.reload()
  }

  tab.click("Undo")
  expect saved_game(tab) == long_game(5)
}

test "a game without a slip says so, and has nothing to show" {
  tab = open_game(flawless_game)
  tab.click("Skip to the result")
  expect headline(tab) == "Azure wins, 22 to 19"
  expect desk(tab)[2..] == ["No slip: the loser allowed for every reply."]
  expect tab.count(css(".slip")) == 0 and not tab.is_visible("Show me")
}

test "the slips wait for a fall that's held back or watched again, and not for one that's skipped" {
  tab = open_game(long_game(11), seating: against(:apprentice))
  tab.set_frame_rate(5)
  tab.click(line("4 B→C"))
  wait(20s)
  expect headline(tab) == "Looking back: gate 6 of 12" and not tab.has_text(css("main"), "slip")
  tab.press("escape")
  tab.click(line("4 B→C"))
  expect tab.count(css(".slip")) == 5 and tab.has_text(css(".desk"), "slip")
  for control in ["Return to the game", "Watch again"] { tab.click(control) }
  expect not tab.has_text(css("main"), "slip")
}
