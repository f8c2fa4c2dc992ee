// Opens the game for a page test.
import test_tabs { BrowserTab, open_blank_tab, open_tab }

// No test needs smooth animation, and a low frame rate makes waiting much quicker.
pub fn open_game(address: Str = "/") -> BrowserTab {
  tab = open_tab(address)
  tab.set_frame_rate(10)
  tab
}

pub fn open_with_pencil(case: Str) -> BrowserTab {
  tab = open_game(address: "/?case={case}")
  tab.click("Pencil")
  tab
}

pub fn open_phone(case: Str, width: Int, height: Int) -> BrowserTab {
  tab = open_blank_tab()
  tab.add_touch_screen()
  tab.resize(width, height)
  tab.visit("/?case={case}")
  tab.set_frame_rate(10)
  tab
}
