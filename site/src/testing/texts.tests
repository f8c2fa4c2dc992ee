// Reads back what the page says.
import test_tabs { BrowserTab, css }

pub fn speech(tab: BrowserTab) -> Text { tab.texts(css(".speech")).join("") }

pub fn readout(tab: BrowserTab) -> Text { tab.texts(css(".readout")).join("") }

pub fn tally(tab: BrowserTab) -> Text { tab.texts(css(".tally")).join("") }

// What the cards say of their ways, in order.
pub fn ways(tab: BrowserTab) -> Text { tab.texts(css(".ways")).join(", ") }

// The chosen visitor and the tool, as in "Horse, Pencil".
pub fn in_hand(tab: BrowserTab) -> Text {
  tab.texts(css(".guest[aria-pressed=true] strong, [aria-label=Tool] [aria-pressed=true]"))
    .join(", ")
}

pub fn kind_in_hand(tab: BrowserTab) -> Text {
  tab.texts(css(".kinds [aria-pressed=true]")).join("")
}

pub fn instructions(tab: BrowserTab) -> Text { tab.texts(css(".instructions")).join("") }

pub fn notices(tab: BrowserTab) -> List<Text> {
  tab.texts(css("[data-kind=warning]")).map(text => text.replace(" OK ×", ""))
}
