import test_tabs { open_tab }
import ./playing { clue_colors }

with test_tabs

test "the mat shows the first case's colors and counts, each on its own square" {
  expect clue_colors(open_tab("/")) == "HP#.... .PWG... HPW###Y .##.### ..#..A."
}
