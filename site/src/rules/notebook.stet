// All that's kept from one visit to the next.
import json { Json }
import ./cases { Case, Weather }
import ./progress { Progress }

pub type Notebook {
  // These are kept by the case's name.
  progress: Map<Text, Progress> = Map(),
  // The case that was last open in each weather, with the latest at the end.
  bookmarks: List<Case> = [],
}

pub Notebook is Json

pub fn Notebook.new() -> Notebook { Notebook {} }

pub fn Notebook.progress_in(self, case: Case) -> Progress {
  @progress.get(case.name()) else Progress()
}

// Saves a move that took the player from `seen` to `changed`, and returns whether it did.
pub fn Notebook.record(edit self, case: Case, seen: Progress, changed: Progress) -> Bool {
  // A move never replaces progress that the player hasn't seen, such as another tab's.
  claim result == ((old self).progress_in(case) == seen)
  claim every name: Text {
    if result and name == case.name() {
      identical(@progress.get(name), some(changed))
    } else {
      identical(@progress.get(name), old @progress.get(name))
    }
  }

  if @progress_in(case) != seen { return false }
  @progress[case.name()] = changed
  true
}

pub fn Notebook.bookmark(edit self, case: Case) {
  claim identical(@progress, old @progress)

  @bookmarks.retain(other => other.weather != case.weather)
  @bookmarks.push(case)
}

pub fn Notebook.latest(self) -> Case { @bookmarks.last() else Case {} }

pub fn Notebook.latest_in(self, weather: Weather) -> Case {
  @bookmarks.first_where(case => case.weather == weather) else Case { weather }
}
