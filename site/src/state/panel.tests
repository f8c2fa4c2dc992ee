import test_tabs
import ../testing/opening { open_game, open_with_pencil }
import ../testing/pixels { dashed, marks_of }
import ../testing/playing { pencil }
import ../testing/texts { ways }

with test_tabs

test "the cards count their ways just while the pencil is in hand, and never in a Drizzle" {
  set_time_limit(120s)
  tab = open_game(address: "/?case=shower-1")
  expect ways(tab) == ""
  tab.click("Pencil")
  expect ways(tab) == "4 ways, 3 ways, 3 ways, 4 ways, 2 ways, 2 ways"
  expect tab.attribute("Wizard", "aria-description") == "2 ways"
  for button in ["Drizzle", "Pencil"] { tab.click(button) }
  expect ways(tab) == "" and tab.attribute("Wizard", "aria-description") is none
}

test "one visitor's Musts take ways from the others, and outlast a reload" {
  set_time_limit(120s)
  tab = open_with_pencil("shower-1")
  pencil(tab, "Postie", "Must", "E3")
  expect ways(tab) == "3 ways, 3 ways, 1 way, 4 ways, 1 way, 2 ways"
  for button in ["Horse", "Fill in"] { tab.click(button) }
  for _ in 0..2 {
    expect marks_of(tab, :horse) == "Must F1 G1 F2 F3 G3" and dashed(tab) == ""
    expect ways(tab) == "1 way, 3 ways, 1 way, 1 way, 1 way, 2 ways"
    tab.reload()
    tab.click("Pencil")
  }
}
