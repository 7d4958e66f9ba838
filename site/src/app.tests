import test_tabs { css, open_tab }

test "the machine is drawn with its invitations, threads, gates and slots" with test_tabs {
  tab = open_tab("/")
  expect tab.texts(css(".invitation")).sorted() == ["1", "2", "3", "4", "5", "6", "7", "8"]
  expect tab.count(css(".thread.rose")) == 4 and tab.count(css(".thread.azure")) == 4
  expect tab.count(css(".gate")) == 4
  expect tab.texts(css(".slot .points")) == ["1", "4", "6", "13", "9", "5", "3", "0"]
}
