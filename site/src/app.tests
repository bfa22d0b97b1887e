import test_tabs { css, open_tab }

with test_tabs

test "a first visit shows the example" {
  tab = open_tab("/")
  expect tab.texts(css("h1")) == ["Twin turboprop trainer"]
  expect tab.texts(css(".plate.waiting text")) == ["Radios", "12 without pins"]
}
