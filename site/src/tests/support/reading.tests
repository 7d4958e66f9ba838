// Reads back what the page shows and what it has saved. The coordinates are the tests' own, and
// mustn't come from picture/layout.stet.
import json
import test_tabs { BrowserTab, css }
import ../../picture/tracing { Point, points_along }
import ../../rules/game { Game }
import ../../rules/gate { Gate }
import ../../state/session { Sitting }

// The desk's headline, and the sentences under it.
pub fn desk(tab: BrowserTab) -> List<Text> { tab.texts(css(".desk h2, .desk p")) }

pub fn headline(tab: BrowserTab) -> Text { desk(tab)[0] }

// What the page says in place of a list of upsets.
pub fn under_upsets(tab: BrowserTab) -> List<Text> { tab.texts(css(".upsets p")) }

pub fn scores(tab: BrowserTab) -> List<Text> { tab.texts(css(".score strong")) }

// How many of the bar's 41 parts Rose and Azure have.
pub fn bar(tab: BrowserTab) -> List<Int> {
  ["rose", "azure"].map(color => {
    style = tab.attribute(css(".balance .{color}"), "style") else ""
    parts = List
      .filled_by(42, it => " {(F64(it) / 0.41).round_to(2)}%")
      .find_where(it => style.contains(it))
    parts else panic("that isn't a whole number of parts")
  })
}

// The numbers at the ends of the threads, from left to right.
pub fn arrivals(tab: BrowserTab) -> Text { tab.texts(css(".arrival")).join("") }

pub fn bolted_count(tab: BrowserTab) -> Int { tab.count(css("#machine .housing:not(.held)")) }

pub fn newest_gate(tab: BrowserTab) -> Text? {
  tab.attribute(css(".housing.newest"), "data-housing")
}

pub fn outlined(tab: BrowserTab) -> Text? {
  if tab.count(css(".outline")) == 0 {
    none
  } else {
    tab.attribute(css(".outline"), "data-outline")
  }
}

pub fn in_chute(chute: Int, y: Int) -> Point { Point { x: F64(80 + 100 * chute), y: F64(y) } }

// The transform of anything at this gate's place: the top of its height, between its chutes.
pub fn transform_at(gate: Gate) -> Text {
  "translate({130 + 100 * gate.left} {112 + 88 * gate.height})"
}

pub fn path_of_thread(tab: BrowserTab, invitation: Int) -> Text {
  tab.attribute(css("#machine [data-invitation='{invitation}'] .silk"), "d") else ""
}

const bright_thread = "#machine g:not(.dimmed) > .thread"

// The numbers of the threads that aren't dimmed.
pub fn bright(tab: BrowserTab) -> Text {
  ["1", "2", "3", "4", "5", "6", "7", "8"]
    .filter(it => tab.count(css("{bright_thread}[data-invitation='{it}']")) == 1)
    .join("")
}

// Points along the one thread that isn't dimmed.
pub fn bright_points(tab: BrowserTab) -> List<Point> {
  silk = css("{bright_thread} .silk")
  expect tab.count(silk) == 1
  points_along(tab.attribute(silk, "d") else "")
}

pub fn saved_sitting(tab: BrowserTab) -> Sitting {
  json.decode<Sitting>(tab.stored(:local, "sitting") else "")
}

pub fn saved_game(tab: BrowserTab) -> Game { saved_sitting(tab).game }
