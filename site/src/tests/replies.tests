// A tried gate's best reply, and what an upset keeps.
import test_tabs { BrowserTab, css }
import ../rules/gate { Gate }
import ../rules/samples { long_game }
import ./support/driving { against, hole, open_game }
import ./support/reading { arrivals, desk, headline, outlined, saved_game, scores }

with test_tabs

// What the desk says after its account of the gate itself.
fn remarks(tab: BrowserTab) -> List<Text> { desk(tab)[2..] }

test "a tried gate's best reply is named and outlined, and changes no thread or score" {
  tab = open_game(long_game(0))
  tab.focus(css("#machine"))
  tab.hover(hole("2 B←C"))
  expect desk(tab)[1].ends_with("It wins 2 points.") and remarks(tab) == ["Best reply: 1 C←D, +9."]
  expect outlined(tab) == "1 C←D"
  expect tab.attribute(css(".outline.azure"), "transform") == "translate(330 112)"
  expect tab.attribute(css(".outline .arrow"), "transform") == "translate(0 60) scale(-1 1)"
  expect arrivals(tab) == "14738652" and tab.texts(css(".promised")) == ["→ 23", "→ 18"]
  expect scores(tab) == ["21", "20"] and saved_game(tab) == long_game(0)

  tab.press("space")
  expect remarks(tab) == ["Best reply: 1 C←D, +7."]
  tab.hover(hole("1 B←C"))
  expect remarks(tab) == ["Best reply: 1 D→E, +4."] and outlined(tab) == "1 D→E"
  expect tab.attribute(css(".outline .arrow"), "transform") == "translate(0 60) scale(1 1)"
  tab.hover(hole("6 D→E"))
  expect remarks(tab) == ["Best reply: 1 C←D, +3."]
  tab.press("escape")
  expect outlined(tab) is none and remarks(tab).is_empty()
}

test "each upset says what it keeps, and the switch hides that and the reply" {
  tab = open_game(long_game(7))
  expect tab.texts(css(".upsets :is(b, strong, .keeps)"))
    == ["1 G←H", "+5", "keeps 0", "5 C←D", "+3", "keeps −5"]
  expect tab.texts(css(".star")) == ["+5", "+3"]
  tab.click("Try 5 C←D")
  expect remarks(tab)[0].ends_with(", +8.") and tab.count(css(".outline.rose")) == 1

  tab.click("Search for upsets")
  tab.hover(hole("5 C←D"))
  expect headline(tab).starts_with("Gate 5 C←D") and remarks(tab).is_empty()
  expect tab.count(css(".outline, .keeps")) == 0
}

test "a reply that wins nothing isn't outlined, and the twelfth gate has none" {
  (turn, name, expected) = each((3, "6 F→G", "No reply wins a point."), (11, "4 F→G", ""))
  tab = open_game(long_game(turn))
  tab.hover(hole(name))
  expect headline(tab).starts_with("Gate {name}") and remarks(tab).join("") == expected
  expect outlined(tab) is none
}

test "the outline takes no click, and goes when the gate is bolted on" {
  tab = open_game(long_game(0), seating: against(:senior), has_touch: true)
  tab.tap(hole("2 B←C"))
  expect outlined(tab) == "1 C←D"
  tab.tap(hole("1 C←D"))
  expect headline(tab) == "Gate 1 C←D"
  tab.tap("Bolt it on")
  expect saved_game(tab).machine.gates == [Gate(0, 2, :left)]
  expect outlined(tab) is none and remarks(tab).is_empty()
}

test "the outline is behind every number, and the reply moves nothing on the desk" {
  width = each(320, 1280)
  tab = open_game(long_game(7), has_touch: width == 320)
  tab.resize(width, 900)
  at_rest = tab.bounding_box(css(".desk"))
  tab.click("Try 5 C←D")
  expect tab.count(css(".outline ~ .gate")) == 8 and tab.count(css(".outline ~ .star")) == 1
  expect tab.count(css(":is(.gate, .star, .arrival) ~ .outline")) == 0
  expect tab.bounding_box(css(".desk")).height == at_rest.height

  outline = tab.bounding_box(css(".outline"))
  expect not tab.bounding_boxes(css("#machine :is(.height, .letter)"))
    .any(it => it.overlaps(outline))
  expect not tab.overflows_horizontally(css("html, .upsets button, .upsets button > *"))
}
