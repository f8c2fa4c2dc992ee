import test_tabs { BrowserTab, css, wait }
import ../testing/opening { open_game }
import ../testing/pixels { bare_mat, color_on, rings }
import ../testing/playing { drag, place_all }
import ../testing/texts { speech, tally }

with test_tabs

fn open_inquiry() -> BrowserTab {
  tab = open_game()
  place_all(tab)
  tab
}

// Reads two stripes of B2, where the Horse and the Postie overlap.
fn stripes(tab: BrowserTab) -> Text {
  wait(1s)
  color_on(tab, "B2", -30.0, 11.0) + color_on(tab, "B2", -28.0, -28.0)
}

test "right answers are listed, and put the later print on top" {
  set_time_limit(120s)
  tab = open_inquiry()
  expect tally(tab) == "Question 1 of 4" and stripes(tab) == "PH"
  expect speech(tab).ends_with("Who came first, the Postie or the Horse?")
  tab.click("Horse")
  expect tally(tab) == "Question 2 of 4" and stripes(tab) == "PP"
  tab.click("Postie")
  tab.click("Goose")
  expect tab.texts(css(".findings span"))
    == ["Horse before Postie", "Postie before Wizard", "Goose before Wizard"]
  expect tab.texts(css(".findings small")) == ["B1", "C2", "C3"]
}

test "a wrong answer is explained, and its squares are pointed out" {
  set_time_limit(120s)
  tab = open_inquiry()
  for first in ["Horse", "Postie", "Goose"] { tab.click(first) }
  expect rings(tab) == bare_mat
  tab.click("Wizard")
  expect speech(tab)
    .contains("B1 puts the Horse under the Postie and C2 puts the Postie under the Wizard.")
  expect rings(tab) == ".*..... ..*.... ....... ....... ......."
  expect tally(tab) == "Question 4 of 4" and tab.is_disabled("Wizard")
}

test "a double click answers only one question" {
  set_time_limit(120s)
  tab = open_inquiry()
  tab.double_click("Horse")
  expect tally(tab) == "Question 2 of 4" and tab.is_enabled("Wizard")
}

test "the prints stay put during the questions" {
  set_time_limit(120s)
  tab = open_inquiry()
  drag(tab, "F4 F2")
  for key in ["ctrl+z", "x", "r", "enter"] { tab.press(key) }
  expect tally(tab) == "Question 1 of 4"
}
