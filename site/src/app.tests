// Tests of the whole page. Each rule's tests are beside the file that keeps it.
import test_tabs { css }
import ./testing/opening { open_game }
import ./testing/pixels { bare_mat, red_frames }
import ./testing/playing { answer_all, place }
import ./testing/texts { speech }

with test_tabs

test "the first case goes as README.md shows it" {
  set_time_limit(120s)
  tab = open_game(address: "/?case=drizzle-1")
  for (title, turns, square) in [
    ("Horse", 1, "B2"), ("Postie", 0, "B2"), ("Wizard", 3, "D3"), ("Goose", 1, "D3"),
    ("Aunt", 3, "D5"), ("Yeti", 1, "F4"),
  ] {
    place(tab, title, square, turns: turns)
    expect red_frames(tab) == bare_mat
  }

  expect speech(tab)
    == "Yes! That is exactly where they stood. Who came first, the Postie or the Horse?"
  answer_all(tab)
  expect tab.count(css("article")) == 6
  expect tab.texts(css("article q"))[0]
    == "Rang twice. Wiped not once. Trod all over the Horse, too."
  expect tab.texts(css(".yours .stars, .yours q"))
    == ["★★★★★", "Did not put a foot wrong. You may come in."]
}

test "random clicks and keys break nothing" {
  set_time_limit(480s)
  tab = open_game()
  tab.run_random_steps(80)
  expect not speech(tab).is_empty()
}
