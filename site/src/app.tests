import test_tabs { css, open_tab }

with test_tabs

test "the first hall shows everyone where the plan has them, with their weights" {
  tab = open_tab("/")
  expect tab.texts(css(".adrift")) == ["−2", "−3", "−2", "+1"]
  expect tab.texts(css(".desk")) == ["Ada", "Bo", "Cleo"]
  expect tab.attribute(css("[data-piece=Ada]"), "transform") == "translate(260.0 72.0)"
  expect tab.attribute(css(".player"), "transform") == "translate(140.0 488.0)"
}
