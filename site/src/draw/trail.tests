// Most of these play the second case, where the Aunt, the Horse and the Yeti all trod on F3, in
// that order.
//
//       A B C D E F G        A   B   C   D   E   F    G
//    1  0 1 . 0 0 0 0     1      W   W
//    2  1 W 0 0 0 . 0     2  P   PW
//    3  1 W . H 0 3 A     3  P   PW  G   AH      AHY  A
//    4  1 0 1 G 1 Y 1     4  P       G   HG  H   HY   Y
//    5  1 P 1 0 0 Y 1     5  P   P   G           Y    Y
import test_tabs { BrowserTab, becomes_true }
import ../testing/opening { open_game }
import ../testing/pixels { color_on, mud_colors }
import ../testing/playing { place }
import ../testing/texts { speech }

with test_tabs

test "an overlap is striped with both muds until its order is known" {
  tab = open_game()
  place(tab, "Postie", "E2")
  place(tab, "Yeti", "F2")
  _ = mud_colors(tab)
  expect color_on(tab, "E2", -26.0, -5.0) + color_on(tab, "E2", -8.0, -36.0) == "YP"
}

fn open_second_inquiry() -> BrowserTab {
  tab = open_game(address: "/?case=drizzle-2")
  place(tab, "Postie", "A3")
  place(tab, "Aunt", "F3", turns: 1)
  place(tab, "Yeti", "F4", turns: 2)
  place(tab, "Goose", "C4", turns: 3)
  place(tab, "Horse", "E4", turns: 2)
  place(tab, "Wizard", "B2")
  tab
}

// Every mud that shows along the left and bottom of a square's clue, which crosses several stripes.
fn muds_on(tab: BrowserTab, square: Str) -> Text {
  seen = [-20.0, -12.0, -4.0, 4.0, 12.0, 20.0].flat_map(
    along => [color_on(tab, square, -28.0, along), color_on(tab, square, along, 28.0)].list()
  )

  ["P", "A", "Y", "G", "H", "W"].filter(initial => seen.has(initial)).join("")
}

test "a square with three prints loses a stripe with each answer that buries one" {
  set_time_limit(120s)
  tab = open_second_inquiry()
  var seen = List<Text>()
  for first in ["Postie", "Aunt", "Horse", "Horse", "Aunt", "Aunt"] {
    seen.push(["D3", "F3", "F4"].map(square => muds_on(tab, square)).join(" "))
    tab.click(first)
  }

  expect seen == ["AH AYH YH", "AH AYH YH", "H YH YH", "H YH YH", "H Y Y", "H Y Y"]
}

test "the replay puts each of a square's three prints on top as it arrives" {
  set_time_limit(120s)
  tab = open_second_inquiry()
  for first in ["Postie", "Aunt", "Horse", "Horse", "Aunt", "Aunt"] { tab.click(first) }
  for (newcomer, muds) in [
    ("Postie", ""), ("Aunt", "A"), ("Horse", "H"), ("Goose", "H"), ("Yeti", "Y"),
  ] {
    expect becomes_true(2s, () => speech(tab).ends_with("{newcomer}…"))
    expect muds_on(tab, "F3") == muds
  }

  expect mud_colors(tab) == ".WW.... PW..... PWGH.YA P.GGHYY PPG..YY"
}
