import test_tabs { BrowserTab, css }
import ../rules/visitors { Visitor }
import ../testing/opening { open_game, open_with_pencil }
import ../testing/pixels { mud_colors }
import ../testing/places { card }
import ../testing/playing { drag, place }

with test_tabs

// Reads the dots of a sole that's this many squares wide and long, which is centered in four.
fn dots(tab: BrowserTab, title: Str, wide: Int, long: Int) -> Text {
  portrait = css(".guest[aria-label={title}] canvas")
  side = tab.bounding_box(portrait).width / 4.0
  var found = ""
  for row in 0..long {
    for column in 0..wide {
      (x, y) = (F64(2 * column + 5 - wide) / 2.0, F64(2 * row + 5 - long) / 2.0)
      found.add(if tab.color_at(portrait, x * side, y * side).r == 255 { "#" } else { "." })
    }

    found.add(" ")
  }

  found.trim()
}

test "each card shows the squares of its own sole" {
  tab = open_game()
  expect dots(tab, "Postie", 2, 4) == "## ## #. ##"
  expect dots(tab, "Aunt", 1, 4) == "# # . #"
  expect dots(tab, "Yeti", 2, 3) == "## ## .#"
  expect dots(tab, "Goose", 3, 2) == "### .#."
  expect dots(tab, "Horse", 3, 2) == "### #.#"
  expect dots(tab, "Wizard", 2, 3) == "## #. #."
}

test "Turn turns only the chosen sole" {
  tab = open_game()
  tab.click("Goose")
  tab.click("Turn")
  expect tab.count(css(".portrait[style*='90deg']")) == 1
  expect tab.count(css("[aria-label=Goose] .portrait[style*='90deg']")) == 1
}

test "on a phone, a card says that its sole is on the mat, whether it's right or wrong" {
  set_time_limit(120s)
  tab = open_game()
  tab.resize(390, 800)
  expect tab.texts(card("Postie")) == ["Postie"]
  place(tab, "Postie", "F2")
  expect tab.texts(card("Postie")) == ["Postie on the mat"]
  when_wrong = tab.attribute(card("Postie"), "class")
  drag(tab, "F2 B2")
  expect mud_colors(tab) == ".PP.... .PP.... .P..... .PP.... ......."
  expect tab.texts(card("Postie")) == ["Postie on the mat"]
  expect tab.attribute(card("Postie"), "class") == when_wrong
}

test "on any screen, a placed sole's card has the same words, which fit and leave its name clear" {
  set_time_limit(120s)
  tab = open_game()
  for visitor in Visitor.all { place(tab, visitor.title, "D3") }
  for width in [280, 320, 390, 540, 900, 901, 1280] {
    tab.resize(width, 800)
    expect tab.texts(css(".guest .whereabouts")) == List.filled(6, "on the mat")
    (cards, names) = (tab.bounding_boxes(css(".guest")), tab.bounding_boxes(css(".guest strong")))
    for i, label in tab.bounding_boxes(css(".guest .whereabouts")) {
      expect cards[i].x <= label.x and label.x + label.width <= cards[i].x + cards[i].width
      expect cards[i].y <= label.y and not label.overlaps(names[i])
    }
  }
}

test "on any screen, the pencil's buttons and the counts of ways fit, and none covers another" {
  set_time_limit(120s)
  tab = open_with_pencil("downpour-7")
  for width in [280, 320, 360, 390, 540, 900, 901, 1280] {
    tab.resize(width, 800)
    (panel, buttons) = (tab.bounding_box(css(".panel")), tab.bounding_boxes(css(".panel button")))
    expect buttons.size == 16 and not tab.overflows_horizontally(css("html"))
    for i, button in buttons {
      expect panel.x <= button.x and button.x + button.width <= panel.x + panel.width
      expect buttons[..i].all(other => not other.overlaps(button))
    }

    (counts, names) = (tab.bounding_boxes(css(".ways")), tab.bounding_boxes(css(".guest strong")))
    for i, card in tab.bounding_boxes(css(".guest")) {
      expect card.x <= counts[i].x and counts[i].x + counts[i].width <= card.x + card.width
      expect counts[i].y + counts[i].height <= card.y + card.height
        and not counts[i].overlaps(names[i])
    }
  }
}
