// Opens the game for a page test. The window is 1280 by 800, unless a size is given.
import test_tabs { BrowserTab, open_blank_tab, open_tab }

// No test needs smooth animation, and a low frame rate makes waiting much quicker.
pub fn open_game(address: Str = "/") -> BrowserTab {
  tab = open_tab(address)
  tab.set_frame_rate(10)
  tab
}

pub fn open_with_pencil(case: Str) -> BrowserTab {
  tab = open_game(address: "/?case={case}")
  tab.click("Pencil")
  tab
}

pub fn open_touch_screen(case: Str, width: Int, height: Int) -> BrowserTab {
  tab = open_blank_tab()
  tab.add_touch_screen()
  tab.resize(width, height)
  tab.visit("/?case={case}")
  tab.set_frame_rate(10)
  tab
}

// Opens the game in a browser that has this save already, and perhaps no room for another.
pub fn open_on_save(save: Str?, address: Str = "/", is_full: Bool = false) -> BrowserTab {
  tab = open_blank_tab()
  tab.store(:local, "doormat", save)
  tab.set_storage_full(is_full)
  tab.set_frame_rate(10)
  tab.visit(address)
  tab
}

// Closes the game, changes its save by hand, and opens it again.
pub fn reopen(tab: BrowserTab, save: Str, address: Str = "/") -> BrowserTab {
  tab.close()
  open_on_save(save, address: address)
}
