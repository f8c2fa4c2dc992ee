import test_tabs { open_tab }
import ./playing { clue_colors, place, point, readout, speech }

with test_tabs

test "the mat shows the first case's colors and counts, each on its own square" {
  expect clue_colors(open_tab("/")) == "HP#.... .PWG... HPW###Y .##.### ..#..A."
}

test "the mat complains of a bad print until it's lifted" {
  tab = open_tab("/")
  place(tab, "Goose", "F1")
  expect speech(tab).starts_with("Get off F1!")
  tab.click("Lift")
  expect speech(tab).starts_with("Six visitors")
}

test "pointing at a square puts its clue into words" {
  tab = open_tab("/")
  place(tab, "Postie", "B2")
  point(tab, "D3")
  expect readout(tab) == "D3: “Trodden on twice. The indignity!”"
  point(tab, "C2")
  expect readout(tab)
    == "C2: “The Wizard was here last. Look at this purple bog ooze!” You have the Postie here."
}
