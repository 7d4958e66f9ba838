// The example in README.md, step by step.
import test_tabs { css }
import ./support/driving { hole, open_on_save }
import ./support/reading { arrivals, headline, scores }

with test_tabs

test "the README's example runs as shown" {
  tab = open_on_save(
    `{"game":{"deal":[1,7,4,3,8,6,5,2],"machine":{"gates":[]}},"seating":{"person":"rose"}}`
  )
  expect headline(tab) == "Rose’s turn"
  expect arrivals(tab) == "17438652" and scores(tab) == ["21", "20"]

  compared = css("[data-gate='2 B←C'] :is(.lower, .higher)")
  tab.click(hole("2 B←C"))
  expect arrivals(tab) == "14738652" and scores(tab) == ["23", "18"]
  expect tab.texts(compared) == ["4", "7"]

  tab.click(hole("1 C←D"))
  expect arrivals(tab) == "13748652" and scores(tab) == ["14", "27"]
  expect tab.texts(compared) == ["3", "7"]
  expect tab.attribute(css(".housing.changed"), "data-housing") == "2 B←C"
}
