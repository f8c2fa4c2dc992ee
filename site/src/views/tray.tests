import test_tabs { BrowserTab, css }
import ../testing/opening { open_game }
import ../testing/pixels { mud_colors }
import ../testing/places { card }
import ../testing/playing { drag, place }

with test_tabs

// Reads the dots of a sole that's this many squares wide and long, which is centered in four.
fn dots(tab: BrowserTab, title: Str, wide: Int, long: Int) -> Text {
  portrait = css(".guest[aria-label={title}] canvas")
  side = tab.bounding_box(portrait).width / 4.0
  var found = ""
  for row in 0..long {
    for column in 0..wide {
      (x, y) = (F64(2 * column + 5 - wide) / 2.0, F64(2 * row + 5 - long) / 2.0)
      found.add(if tab.color_at(portrait, x * side, y * side).r == 255 { "#" } else { "." })
    }

    found.add(" ")
  }

  found.trim()
}

test "each card shows the squares of its own sole" {
  tab = open_game()
  expect dots(tab, "Postie", 2, 4) == "## ## #. ##"
  expect dots(tab, "Aunt", 1, 4) == "# # . #"
  expect dots(tab, "Yeti", 2, 3) == "## ## .#"
  expect dots(tab, "Goose", 3, 2) == "### .#."
  expect dots(tab, "Horse", 3, 2) == "### #.#"
  expect dots(tab, "Wizard", 2, 3) == "## #. #."
}

test "Turn turns only the chosen sole" {
  tab = open_game()
  tab.click("Goose")
  tab.click("Turn")
  expect tab.count(css(".portrait[style*='90deg']")) == 1
  expect tab.count(css("[aria-label=Goose] .portrait[style*='90deg']")) == 1
}

test "on a phone, a card says that its sole is on the mat, whether it's right or wrong" {
  set_time_limit(120s)
  tab = open_game()
  tab.resize(390, 800)
  expect tab.texts(card("Postie")) == ["Postie"]
  place(tab, "Postie", "F2")
  expect tab.texts(card("Postie")) == ["Postie on the mat"]
  when_wrong = tab.attribute(card("Postie"), "class")
  drag(tab, "F2 B2")
  expect mud_colors(tab) == ".PP.... .PP.... .P..... .PP.... ......."
  expect tab.texts(card("Postie")) == ["Postie on the mat"]
  expect tab.attribute(card("Postie"), "class") == when_wrong
}
