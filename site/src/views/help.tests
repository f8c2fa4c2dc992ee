import test_tabs { role }
import ../testing/opening { open_game }
import ../testing/playing { place }

with test_tabs

test "keys don't reach the mat while the rules are open" {
  tab = open_game()
  place(tab, "Postie", "B2")
  tab.click("How to play")
  expect tab.has_text(role(:dialog), "one whole print")
  tab.press("x")
  tab.click("Got it")
  expect tab.count(role(:dialog)) == 0 and tab.is_enabled("Lift")
}

test "the rules explain the pencil, and list its keys" {
  tab = open_game()
  for button in ["How to play", "Keys"] { tab.click(button) }
  for words in [
    "Maybe.", "Must.", "Can’t.", "Ways to stand", "Fill in gives", "dashed frame", "false Must",
    "next kind of mark", "Fill in the chosen", "clears their marks off the mat",
  ] {
    expect tab.has_text(role(:dialog), words)
  }
}
