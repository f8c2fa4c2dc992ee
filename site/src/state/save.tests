import json
import test_tabs { BrowserTab, css, wait }
import ../testing/opening { open_game, open_on_save, reopen }
import ../testing/pixels { all_marks, clue_colors, marks_of, mud_colors, rings }
import ../testing/playing { answer_all, place, place_all, point }
import ../testing/saves { old_save, saved_text }
import ../testing/texts { notices, readout, speech, tally, ways }

with test_tabs

fn solve_first_case() -> BrowserTab {
  tab = open_game()
  place_all(tab)
  answer_all(tab)
  tab
}

test "a damaged print costs only its own case, and the player is told once" {
  set_time_limit(120s)
  played = solve_first_case()
  played.click("Next case")
  place(played, "Postie", "A3")
  damaged = saved_text(played).replace(`"pivot":14`, `"pivot":99`)
  tab = reopen(played, damaged, address: "/?case=drizzle-1")
  expect tab.count(css("article")) == 6 and tab.texts(css(".yours .stars")) == ["★★★★★"]
  tab.click("Next case")
  expect tally(tab) == "0 of 6 placed"
  tab.click("Previous case")
  wait(1m)
  expect notices(tab) == ["Your progress in Drizzle 2 couldn’t be read, so it starts afresh."]

  tab.click("Dismiss")
  expect notices(tab) == []
  tab.reload()
  expect notices(tab) == [] and tab.count(css("article")) == 6
  expect tab.stored(:local, "doormat.unread") == damaged
}

test "a save that can't be read at all starts afresh, and the player is told once" {
  set_time_limit(120s)
  played = open_game(address: "/?case=shower-1")
  expect notices(played) == []
  tab = reopen(played, "[mud")
  expect clue_colors(tab) == "HP#.... .PWG... HPW###Y .##.### ..#..A."
  expect tally(tab) == "0 of 6 placed"
  expect notices(tab) == ["No progress could be read from your save, so every case starts afresh."]
  tab.click("Dismiss")
  tab.reload()
  expect notices(tab) == [] and tab.stored(:local, "doormat.unread") == "[mud"
}

test "an unreadable record of the last open case costs nothing, and isn't mentioned" {
  set_time_limit(120s)
  played = solve_first_case()
  damaged = saved_text(played).replace(`"weather":"drizzle"`, `"weather":"hail"`)
  tab = reopen(played, damaged)
  expect tab.count(css("article")) == 6 and notices(tab) == []
  expect tab.stored(:local, "doormat.unread") == damaged
}

// A case with something in each of its parts.
const sample = `
  {
    "sheet": {
      "prints": [["postie", {"visitor": "postie", "pivot": 14, "facing": "door"}]],
      "marks": [
        {"square": 24, "visitor": "goose", "kind": "maybe"},
        {"square": 24, "visitor": "yeti", "kind": "must"},
        {"square": 25, "visitor": "goose", "kind": "cant"}
      ]
    },
    "answered": 2, "missed": [1], "hints_taken": 3, "hinted_sheet": {"prints": [], "marks": []}
  }
  `

fn entry(name: Str) -> Text { "\"{name}\":{sample}" }

fn save_of(entries: [Text]) -> Text {
  "\{\"progress\":\{{entries.join(",")}\},\"bookmarks\":[\{\"weather\":\"shower\",\"number\":1\}]\}"
}

fn cases_in(save: Str) -> Text { json.normalize(json.parse(save).at("progress").json()) }

fn word_starts(text: Str) -> List<Int> {
  letters = ascii_set_where(c => c is 'a'..='z' | '0'..='9' | '_')
  List
    .filled_by(text.size, at => at)
    .filter(at => at > 0 and letters.has(text[at]) and not letters.has(text[at - 1]))
}

test "whichever word or number of a case is damaged, just that case is lost, and the player is told" {
  set_time_limit(120s)
  tab = open_game()
  (before, victim, after) = (entry("shower-1"), entry("drizzle-2"), entry("downpour-999"))
  for at in word_starts(victim) {
    // With another name, this optional field can't be told from one that a newer build added.
    if victim[at..].starts_with("hinted_sheet") { continue }

    // That misspells a word, or makes a number a fraction.
    damaged = save_of([before, "{victim[..at]}0.5{victim[at..]}", after])
    tab.store(:local, "doormat", damaged)
    expect cases_in(saved_text(tab)) == cases_in(save_of([before, after]))
    lost = if at <= "drizzle-2".size { "an unknown case" } else { "Drizzle 2" }
    expect notices(tab) == ["Your progress in {lost} couldn’t be read, so it starts afresh."]
    expect tab.stored(:local, "doormat.unread") == damaged
    tab.store(:local, "doormat.unread", none)
    tab.click("Dismiss")
    wait(1s)
  }
}

test "however the page comes on the damage, it keeps the other cases and says so once" {
  set_time_limit(120s)
  sound = [entry("drizzle-1"), entry("shower-1")]
  damaged = save_of(sound + [entry("drizzle-2").replace("14", "99")])
  var tab = reopen(open_game(), save_of(sound + [entry("drizzle-2")]))
  expect notices(tab) == []
  match each("opening", "hearing", "reload", "Turn", "Drizzle") {
    "opening" => tab = reopen(tab, damaged)
    "hearing" => tab.store(:local, "doormat", damaged)
    way => {
      // A tab that's frozen doesn't hear of it.
      tab.store(:local, "doormat", damaged, is_heard: false)
      if way == "reload" { tab.reload() } else { tab.click(way) }
    }
  }

  expect notices(tab) == ["Your progress in Drizzle 2 couldn’t be read, so it starts afresh."]
  expect tab.stored(:local, "doormat.unread") == damaged
  expect json.parse(saved_text(tab)).at("progress").at("drizzle-1").json()
    == json.parse(sample).json()
  expect tally(tab) == "1 of 6 placed"
  tab.click("Dismiss")
  tab.reload()
  expect notices(tab) == [] and tally(tab) == "1 of 6 placed"
}

test "the message stays in every tab, through reloads and more damage, until it's dismissed" {
  set_time_limit(120s)
  first = open_game()
  first.store(:local, "doormat", save_of([entry("drizzle-1"), `"drizzle-2":0`, entry("shower-3")]))
  first.reload()
  told = "Your progress in Drizzle 2 couldn’t be read, so it starts afresh."
  expect notices(first) == [told]

  // Dismissing one message doesn't dismiss the news of damage that the tab slept through.
  first.store(:local, "doormat", saved_text(first).replace("shower-3", "hail-3"), is_heard: false)
  first.click("OK")
  second = open_game()
  more = "{told} Your progress in an unknown case couldn’t be read, so it starts afresh."
  expect notices(first) == [more] and notices(second) == [more]
  second.click("Dismiss")
  expect notices(first) == [] and notices(second) == []
  expect cases_in(saved_text(first)) == cases_in(save_of([entry("drizzle-1")]))
}

test "damage that an open tab has nothing to mend for doesn't cost a case at its next move" {
  set_time_limit(120s)
  tab = reopen(open_game(), save_of([entry("drizzle-1"), entry("shower-1")]))
  tab.store(:local, "doormat", saved_text(tab).replace(`"bookmarks":[`, `"bookmarks":[0,`))
  tab.click("Lift")
  tab.reload()
  expect tally(tab) == "0 of 6 placed" and notices(tab) == []
  tab.click("Drizzle")
  expect tally(tab) == "1 of 6 placed"
}

test "Undo doesn't bring back part of a case that has started afresh" {
  set_time_limit(120s)
  tab = open_game()
  place(tab, "Postie", "A3")
  place(tab, "Goose", "F2")
  tab.store(:local, "doormat", saved_text(tab).replace(`"pivot":14`, `"pivot":99`))
  expect tally(tab) == "0 of 6 placed" and tab.is_disabled("Undo")
}

test "with no room to save, rescued cases can still be played, and are saved once there is" {
  set_time_limit(120s)
  damaged = save_of([entry("shower-1"), `"drizzle-2":0`])
  tab = open_on_save(damaged, is_full: true)
  expect notices(tab) == ["Your progress in Drizzle 2 couldn’t be read, so it starts afresh."]
  tab.click("OK")
  place(tab, "Goose", "F2")
  expect tally(tab) == "2 of 6 placed" and notices(tab) == [] and saved_text(tab) == damaged
  tab.set_storage_full(false)
  place(tab, "Horse", "F4")
  tab.reload()
  expect tally(tab) == "3 of 6 placed" and notices(tab) == []
  expect tab.stored(:local, "doormat.unread") == damaged
}

test "with no room to save, a move still counts, and the page says that it wasn't saved" {
  set_time_limit(120s)
  tab = open_game()
  warning = "Your changes couldn't be saved on this device."
  tab.set_storage_full(true)
  expect not tab.has_text(css("body"), warning)
  place(tab, "Yeti", "C2")
  expect tally(tab) == "1 of 6 placed"
  expect tab.has_text(css("body"), warning)
}

test "a second unreadable save brings the message again, and is kept beside the first" {
  set_time_limit(120s)
  tab = open_game()
  for damaged in ["[mud", "[more mud"] {
    tab.store(:local, "doormat", damaged, is_heard: false)
    tab.reload()
    expect notices(tab)
      == ["No progress could be read from your save, so every case starts afresh."]
    tab.click("Dismiss")
    expect notices(tab) == []
  }

  expect tab.stored(:local, "doormat.unread") == "[mud"
  expect tab.stored(:local, "doormat.unread.2") == "[more mud"
}

test "the game can be played if its save is damaged, or there's no room for one" {
  tab = if each(true, false) { open_on_save("[mud") } else { open_on_save(none, is_full: true) }
  place(tab, "Yeti", "C2")
  place(tab, "Goose", "F2")
  expect tally(tab) == "2 of 6 placed"
}

test "a save that's left behind when the room runs out isn't taken for another tab's" {
  set_time_limit(120s)
  tab = open_game()
  place(tab, "Yeti", "C2")
  tab.set_storage_full(true)
  place(tab, "Goose", "F2")
  place(tab, "Horse", "F4")
  expect tally(tab) == "3 of 6 placed" and tab.is_enabled("Undo")
  tab.set_storage_full(false)
  place(tab, "Aunt", "A2")
  tab.reload()
  expect tally(tab) == "4 of 6 placed"
}

// The rest of this file opens saves that older versions wrote.

test "an old save resumes at its own question, with its misses, hints and marks" {
  set_time_limit(120s)
  tab = open_on_save(old_save)
  expect tally(tab) == "Question 5 of 6" and tab.is_disabled("Yeti")
  expect speech(tab)
    .contains("D3 puts the Aunt under the Horse and F4 puts the Horse under the Yeti.")
  for _ in 0..2 { tab.click("Aunt") }
  expect tab.texts(css(".yours .facts")) == ["Took 1 hint, and missed 2 questions."]
  tab.click("Previous case")
  point(tab, "D4")
  expect readout(tab).ends_with("Maybe: Goose.")
}

// This is in the form that was saved just before marks had kinds.
const kindless_save = `
  {
    "progress": {
      "shower-1": {
        "sheet": {"prints": [], "marks": MARKS},
        "answered": 0, "missed": [], "hints_taken": 1,
        "hinted_sheet": {"prints": [], "marks": MARKS}
      }
    },
    "bookmarks": [{"weather": "shower", "number": 1}]
  }
  `

test "marks from before there were kinds open as Maybes, with their hint and no message" {
  set_time_limit(120s)
  marks = [1, 8, 15].map(square => json.fill(`{"square": ?, "visitor": "wizard"}`, square))
  tab = open_on_save(kindless_save.replace("MARKS", "[{marks.join(",")}]"))
  tab.click("Pencil")
  expect marks_of(tab, :wizard) == "Maybe B1 B2 B3" and ways(tab).ends_with(", 2 ways")
  expect rings(tab) == "..*.... ..**... .*..... ....... ......."
  expect notices(tab) == [] and tab.stored(:local, "doormat.unread") is none
}

// This was saved while a stamped visitor's marks stayed on the mat.
const save_with_stamped_marks = `
  {
    "progress": {
      "shower-1": {
        "sheet": {
          "prints": [["wizard", {"visitor": "wizard", "pivot": 8, "facing": "door"}]],
          "marks": [
            {"square": 1, "visitor": "wizard", "kind": "maybe"},
            {"square": 3, "visitor": "wizard", "kind": "maybe"},
            {"square": 12, "visitor": "horse", "kind": "must"}
          ]
        },
        "answered": 0, "missed": [], "hints_taken": 0
      }
    },
    "bookmarks": [{"weather": "shower", "number": 1}]
  }
  `

test "an older save opens with its stamped visitors' marks cleared, and no message" {
  set_time_limit(120s)
  tab = open_on_save(save_with_stamped_marks)
  expect mud_colors(tab) == ".WW.... .W..... .W..... ....... ......."
  expect all_marks(tab) == "Horse: Must F2"
  expect notices(tab) == [] and tab.stored(:local, "doormat.unread") is none
}
