import test_tabs { BrowserTab, becomes_true, css, open_tab, wait }

with test_tabs

fn started() -> BrowserTab {
  tab = open_tab("/")
  tab.set_frame_rate(10)
  tab.click("Send the marble")

  // Juno takes aim before she throws.
  wait(600ms)
  tab
}

fn spin(tab: BrowserTab) -> Int {
  tab.attribute(css(".gauge"), "aria-valuenow")?.to_int() else panic("the gauge has no value")
}

fn held(tab: BrowserTab) -> List<Text> { tab.texts(css(".wind.held")) }

test "each key winds the marble its own way" {
  (key, expected) = each(("left", -100), ("a", -100), ("right", 100), ("d", 100))
  tab = started()
  tab.key_down(key)
  wait(700ms)
  expect spin(tab) == expected
}

test "the latest key wins, and letting it go hands back to the first" {
  tab = started()
  tab.key_down("left")
  tab.key_down("right")
  tab.key_repeat("left")
  expect held(tab) == ["→ or D"]
  tab.key_up("right")
  expect held(tab) == ["← or A"]
  tab.key_up("left")
  expect held(tab) == []
}

test "a button winds until the pointer lets go, even somewhere else" {
  tab = started()
  tab.point_at("Wind counterclockwise", 30, 30)
  tab.pointer_down()
  wait(700ms)
  expect spin(tab) == -100
  tab.point_at(css("canvas"), 300, 300)
  tab.pointer_up()
  expect held(tab) == []
}

test "a marble that's left alone is rescued, and the page says by whom" {
  tab = started()
  expect becomes_true(20s, () => tab.has_text(css(".notice"), "Juno has the shortest walk"))
  expect becomes_true(10s, () => not tab.has_text(css(".notice"), "shortest walk"))
  tab.key_down("right")
  wait(500ms)
  expect spin(tab) == 100
}
