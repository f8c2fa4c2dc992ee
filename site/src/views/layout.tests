// The style sheets fit everything to the screen's width, from 280 pixels up.
import test_tabs { BrowserTab, css }
import ../rules/visitors { Visitor }
import ../testing/opening { open_game, open_touch_screen, open_with_pencil }
import ../testing/places { mat }
import ../testing/playing { place }
import ../testing/saves { right_sheet, store_sheet, store_solved }

with test_tabs

// The page doesn't scroll sideways, and each button is whole and holds its words.
fn expect_fit(tab: BrowserTab, width: Int) {
  tab.resize(width, 568)
  expect not tab.overflows_horizontally(css("html"))
  expect not tab.overflows_horizontally(css(".panel, .panel > *, .tools, button"))
  for box in tab.bounding_boxes(css("button, .tally, .speech, #mat")) {
    expect 0.0 <= box.x and box.x + box.width <= F64(width)
  }
}

test "the cards and the buttons fit a narrow phone, with either tool" {
  set_time_limit(240s)
  tab = open_touch_screen("shower-1", 320, 568)
  for tool in ["Stamp", "Pencil"] {
    tab.tap(tool)
    for width in [320, 330, 280] { expect_fit(tab, width) }
  }
}

test "every stage and dialog fits any width from 280 up" {
  set_time_limit(480s)
  screen = each("Stamp", "Pencil", "questions", "reviews", "How to play", "Start over")
  is_later = screen is "questions" | "reviews"
  tab = open_touch_screen(if is_later { "drizzle-1" } else { "downpour-999" }, 390, 568)
  match screen {
    "questions" => {
      store_sheet(tab, right_sheet())
      for first in ["Horse", "Postie", "Goose"] { tab.click(first) }
    }
    "reviews" => store_solved(tab, "drizzle-1")
    else => tab.tap(screen)
  }

  if screen == "How to play" { tab.tap("Keys") }

  // These are on both sides of each width at which the layout changes, and closest on phones.
  for width in [280, 300, 319, 320, 330, 340, 350, 359, 360, 375, 412, 560, 561, 900, 901] {
    expect_fit(tab, width)
    if tab.count(css("dialog")) > 0 { expect not tab.overflows_horizontally(css("dialog")) }
  }
}

test "a phone on its side can show the whole mat" {
  tab = open_game()
  tab.resize(667, 375)
  expect tab.bounding_box(mat()).height < 375.0
}

test "on any screen, either way up, the mat fits across and leaves a finger room to scroll by" {
  set_time_limit(120s)
  tab = open_game()
  finger = 44.0
  for (short, long) in [
    (280, 568), (320, 568), (360, 640), (375, 667), (390, 844), (430, 932), (540, 720), (768, 1024),
  ] {
    for (width, height) in [(short, long), (long, short)] {
      tab.resize(width, height)
      box = tab.bounding_box(mat())
      beside = F64(width) - box.x - box.width
      expect box.x >= 0.0 and beside >= 0.0
      expect beside >= finger or F64(height) - box.height >= finger
    }
  }
}

test "on any screen, a placed sole's card has the same words, which fit and leave its name clear" {
  set_time_limit(120s)
  tab = open_game()
  for visitor in Visitor.all { place(tab, visitor.title, "D3") }
  for width in [280, 320, 390, 540, 900, 901, 1280] {
    tab.resize(width, 800)
    expect tab.texts(css(".guest .whereabouts")) == List.filled(6, "on the mat")
    (cards, names) = (tab.bounding_boxes(css(".guest")), tab.bounding_boxes(css(".guest strong")))
    for i, label in tab.bounding_boxes(css(".guest .whereabouts")) {
      expect cards[i].x <= label.x and label.x + label.width <= cards[i].x + cards[i].width
      expect cards[i].y <= label.y and not label.overlaps(names[i])
    }
  }
}

test "on any screen, the pencil's buttons and the counts of ways fit, and none covers another" {
  set_time_limit(120s)
  tab = open_with_pencil("downpour-7")
  for width in [280, 320, 360, 390, 540, 900, 901, 1280] {
    tab.resize(width, 800)
    (panel, buttons) = (tab.bounding_box(css(".panel")), tab.bounding_boxes(css(".panel button")))
    expect buttons.size == 16 and not tab.overflows_horizontally(css("html"))
    for i, button in buttons {
      expect panel.x <= button.x and button.x + button.width <= panel.x + panel.width
      expect buttons[..i].all(other => not other.overlaps(button))
    }

    (counts, names) = (tab.bounding_boxes(css(".ways")), tab.bounding_boxes(css(".guest strong")))
    for i, card in tab.bounding_boxes(css(".guest")) {
      expect card.x <= counts[i].x and counts[i].x + counts[i].width <= card.x + card.width
      expect counts[i].y + counts[i].height <= card.y + card.height
        and not counts[i].overlaps(names[i])
    }
  }
}
