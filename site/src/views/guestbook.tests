import test_tabs { css, wait }
import ../rules/cases { Case }
import ../rules/generator
import ../testing/opening { open_game }
import ../testing/pixels { mud_colors }
import ../testing/playing { answer_all, place_all }

with test_tabs

test "solving the case shows the true colors, and a review of each guest" {
  set_time_limit(120s)
  tab = open_game()
  place_all(tab)
  tab.click("Postie")
  expect tab.count(css("article")) == 0
  answer_all(tab)
  wait(7s)
  expect mud_colors(tab) == "HPP.... .PWG... HPWWWYY .PPGYYY ..AA.A."
  expect tab.texts(css(".stars")) == ["★★★☆☆", "★★☆☆☆", "★★☆☆☆", "★★★☆☆", "★★★☆☆", "★☆☆☆☆", "★★★★☆"]
  expect tab.texts(css(".facts")) == [
    "Faced the door. Came after the Horse, and before the Wizard.",
    "Faced left. Could have come at any time.",
    "Faced right. Could have come at any time.",
    "Faced right. Came before the Wizard.",
    "Faced right. Came before the Postie and the Wizard.",
    "Faced left. Came after the Postie, the Goose and the Horse.",
    "Took 0 hints, and missed 1 question.",
  ]
}

test "the last case has no More visitors, and twelve hints leave the player one star" {
  set_time_limit(120s)
  tab = open_game(address: "/?case=drizzle-999")
  for _ in 0..6 {
    for button in ["Hint", "Show me"] { tab.click(button) }
  }

  questions = generator.generate(Case { weather: :drizzle, number: 999 }).questions()
  for question in questions { tab.click(question.earlier.title) }
  expect tab.count(css("article")) == 6 and not tab.is_visible("More visitors")
  expect tab.texts(css(".yours .stars")) == ["★☆☆☆☆"]
  expect tab.texts(css(".yours .facts")) == ["Took 12 hints, and missed 0 questions."]
}
