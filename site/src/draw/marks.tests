import test_tabs
import ../rules/visitors { Visitor }
import ../testing/opening { open_with_pencil }
import ../testing/pixels { mark_on }
import ../testing/playing { pencil }
import ../testing/texts { readout }

with test_tabs

test "on a phone, six marks on a square each show their visitor and kind, and are named below" {
  set_time_limit(120s)
  tab = open_with_pencil("shower-1")
  tab.resize(390, 800)
  kinds = ["Maybe", "Must", "Can’t", "Can’t", "Maybe", "Must"]
  for i, visitor in Visitor.all { pencil(tab, visitor.title, kinds[i], "B1") }
  for i, visitor in Visitor.all { expect mark_on(tab, visitor, "B1") == kinds[i] }
  expect readout(tab).ends_with("Maybe: Postie, Horse. Must: Aunt, Wizard. Can’t: Yeti, Goose.")
}
