import test_tabs { BrowserTab, css, open_blank_tab, wait }
import ../playing { answer_all, clue_colors, open_game, place, place_all, tally }

with test_tabs

fn saved_text(tab: BrowserTab) -> Text { tab.stored(:local, "doormat") else "" }

fn notices(tab: BrowserTab) -> List<Text> { tab.texts(css("[data-kind=warning]")) }

// Closes the game, changes its save by hand, and opens it again.
fn reopen(tab: BrowserTab, save: Str, address: Str = "/") -> BrowserTab {
  tab.close()
  reopened = open_blank_tab()
  reopened.store(:local, "doormat", save)
  reopened.set_frame_rate(10)
  reopened.visit(address)
  reopened
}

fn solve_first_case() -> BrowserTab {
  tab = open_game()
  place_all(tab)
  answer_all(tab)
  tab
}

test "a damaged print costs only its own case, and the player is told once" {
  set_time_limit(120s)
  played = solve_first_case()
  played.click("Next case")
  place(played, "Postie", "A3")
  damaged = saved_text(played).replace(`"pivot":14`, `"pivot":99`)
  tab = reopen(played, damaged, address: "/?case=drizzle-1")
  expect tab.count(css("article")) == 6 and tab.texts(css(".yours .stars")) == ["★★★★★"]
  tab.click("Next case")
  expect tally(tab) == "0 of 6 placed"
  tab.click("Previous case")
  wait(1m)
  expect notices(tab) == ["Your progress in Drizzle 2 couldn’t be read, so it starts afresh."]

  tab.click("Dismiss")
  expect notices(tab) == []
  tab.reload()
  expect notices(tab) == [] and tab.count(css("article")) == 6
  expect tab.stored(:local, "doormat.unread") == damaged
}

test "a save that can't be read at all starts afresh, and the player is told once" {
  played = open_game(address: "/?case=shower-1")
  expect notices(played) == []
  tab = reopen(played, "[mud")
  expect clue_colors(tab) == "HP#.... .PWG... HPW###Y .##.### ..#..A."
  expect tally(tab) == "0 of 6 placed"
  expect notices(tab) == ["No progress could be read from your save, so every case starts afresh."]
  tab.reload()
  expect notices(tab) == [] and tab.stored(:local, "doormat.unread") == "[mud"
}

test "an unreadable record of the last open case costs nothing, and isn't mentioned" {
  set_time_limit(120s)
  played = solve_first_case()
  damaged = saved_text(played).replace(`"weather":"drizzle"`, `"weather":"hail"`)
  tab = reopen(played, damaged)
  expect tab.count(css("article")) == 6 and notices(tab) == []
  expect tab.stored(:local, "doormat.unread") == damaged
}
