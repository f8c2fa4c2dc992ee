import test_tabs { wait }
import ../testing/opening { open_game }
import ../testing/pixels { mud_on }
import ../testing/playing { answer_all, place, place_all }
import ../testing/texts { speech }

with test_tabs

test "the replay shows a buried print before the one that covers it, and ends with its case" {
  set_time_limit(120s)
  tab = open_game()
  place_all(tab)
  answer_all(tab)
  wait(1s)
  tab.click("replay the arrivals")
  wait(2s)
  expect speech(tab).ends_with(": Yeti, then Horse…") and mud_on(tab, "B2") == "H"
  wait(1.5s)
  expect mud_on(tab, "B2") == "P"
  tab.click("More visitors")
  place(tab, "Wizard", "A2")
  expect mud_on(tab, "A2") == "W"
}
