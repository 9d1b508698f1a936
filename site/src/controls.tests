import test_tabs { wait }
import ./playing { open_muted, position }

with test_tabs

test "the latest key that's still held decides which way she runs" {
  tab = open_muted()
  tab.key_down("right")
  wait(1s)
  turned_at = position(tab).0
  expect turned_at > 350.0
  tab.key_down("left")
  wait(500ms)
  turned_back_at = position(tab).0
  expect turned_back_at < turned_at - 80.0
  tab.key_up("left")
  wait(500ms)
  expect position(tab).0 > turned_back_at + 80.0
}
