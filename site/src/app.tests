import test_tabs { css, open_tab }

with test_tabs

test "each flap of the curtain brings its own ticket and slab" {
  tab = open_tab("/")
  expect tab.texts(css(".order")) == ["Sakura 200 g", "Matcha 200 g"]
  tab.click(css("[role=tab]", showing: "Three generations"))
  expect tab.texts(css(".order")) == ["Sakura 220 g", "Matcha 150 g", "Yuzu 80 g"]
  expect tab.is_visible("Each may be up to 5 g over or under.")
}
