import test_tabs { css, wait }
import ../playing { answer_all, mud_colors, open_game, place_all }

with test_tabs

test "solving the case shows the true colors, and a review of each guest" {
  set_time_limit(120s)
  tab = open_game()
  place_all(tab)
  tab.click("Postie")
  expect tab.count(css("article")) == 0
  answer_all(tab)
  wait(7s)
  expect mud_colors(tab) == "HPP.... .PWG... HPWWWYY .PPGYYY ..AA.A."
  expect tab.texts(css(".stars")) == ["★★★☆☆", "★★☆☆☆", "★★☆☆☆", "★★★☆☆", "★★★☆☆", "★☆☆☆☆", "★★★★☆"]
  expect tab.texts(css(".facts")) == [
    "Faced the door. Came after the Horse, and before the Wizard.",
    "Faced left. Could have come at any time.",
    "Faced right. Could have come at any time.",
    "Faced right. Came before the Wizard.",
    "Faced right. Came before the Postie and the Wizard.",
    "Faced left. Came after the Postie, the Goose and the Horse.",
    "Took 0 hints, and missed 1 question.",
  ]
}
