// Steps and questions that the page tests share.
import json
import test_tabs { BrowserTab, css, open_blank_tab }
import ../rules/game { Game }
import ../rules/opponent { Opponent }
import ../rules/seating { Seating }
import ../state/session { Sitting }

pub const friends = Seating { person: :rose, opponent: none }

pub fn against(opponent: Opponent) -> Seating { Seating { person: :rose, opponent } }

pub fn open_game(game: Game, seating: Seating = friends, has_touch: Bool = false) -> BrowserTab {
  tab = open_blank_tab()
  if has_touch { tab.add_touch_screen() }
  tab.visit("/")
  tab.store(:local, "sitting", json.encode(Sitting { game, seating }))

  // Sound would move every test to Chromium.
  tab.store(:local, "sound", "false")
  tab
}

// Holds down keys such as "ctrl+z" while the last of them repeats, and then lets them go.
pub fn hold(tab: BrowserTab, chord: Str, repeats: Int) {
  keys = chord.split_text("+")
  for key in keys { tab.key_down(key) }
  for _ in 0..repeats { tab.key_repeat(keys[keys.size - 1]) }
  for key in reverse keys { tab.key_up(key) }
}

pub fn socket(name: Str) -> Text { css("[data-target='{name}']") }

pub fn scores(tab: BrowserTab) -> List<Text> { tab.texts(css(".score strong")) }

// The numbers at the ends of the threads, from left to right.
pub fn arrivals(tab: BrowserTab) -> Text { tab.texts(css(".arrival")).join("") }

pub fn bolted_count(tab: BrowserTab) -> Int { tab.count(css("#machine .housing:not(.held)")) }

pub fn outlined(tab: BrowserTab) -> Text? {
  if tab.count(css(".reply")) == 0 { none } else { tab.attribute(css(".reply"), "data-reply") }
}

// The desk's headline, and the sentences under it.
pub fn desk(tab: BrowserTab) -> List<Text> { tab.texts(css(".desk h2, .desk p")) }

pub fn saved_sitting(tab: BrowserTab) -> Sitting {
  json.decode<Sitting>(tab.stored(:local, "sitting") else "")
}

pub fn saved_game(tab: BrowserTab) -> Game { saved_sitting(tab).game }

// The ledger's line for the gate with this name.
pub fn line(name: Str) -> Text { css(".ledger button", showing: name) }

// How many of the bar's 41 parts Rose and Azure have.
pub fn bar(tab: BrowserTab) -> List<Int> {
  ["rose", "azure"].map(color => {
    style = tab.attribute(css(".balance .{color}"), "style") else ""
    parts = List
      .filled_by(42, it => " {(F64(it) / 0.41).round_to(2)}%")
      .find_where(it => style.contains(it))
    parts else panic("that isn't a whole number of parts")
  })
}
