// All that's kept from one visit to the next.
import json { Json }
import ./cases { Case, Weather }
import ./progress { Progress }

pub type Notebook {
  // These are kept by the case's name.
  progress: Map<Text, Progress> = Map(),
  // The case that was last open in each weather, with the latest at the end.
  bookmarks: List<Case> = [],
  // News of lost progress. It's saved until it's dismissed, since the tab that found the damage may
  // be closed or reloaded unseen.
  pub readonly notice: Text? = none,
}

pub Notebook is Json

pub fn Notebook.new() -> Notebook { Notebook {} }

pub fn Notebook.holding(take progress: Map<Text, Progress>) -> Notebook { Notebook { progress } }

pub fn Notebook.progress_in(self, case: Case) -> Progress {
  @progress.get(case.name()) else Progress()
}

// Saves a move that took the player from `seen` to `changed`, and returns whether it did.
pub fn Notebook.record(edit self, case: Case, seen: Progress, changed: Progress) -> Bool {
  // A move never replaces progress that the player hasn't seen, such as another tab's.
  claim result == ((old self).progress_in(case) == seen)
  claim every name: Text {
    if result and name == case.name() {
      identical(@progress.get(name), some(changed))
    } else {
      identical(@progress.get(name), old @progress.get(name))
    }
  }

  if @progress_in(case) != seen { return false }
  @progress[case.name()] = changed
  true
}

pub fn Notebook.bookmark(edit self, case: Case) {
  claim identical(@progress, old @progress)

  @bookmarks.retain(other => other.weather != case.weather)
  @bookmarks.push(case)
}

pub fn Notebook.add_notice(edit self, text: Str) {
  claim identical(@progress, old @progress) and @notice is not none

  @notice = if @notice is some(earlier) { "{earlier} {text}" } else { "{text}" }
}

// News that has come since the player saw the notice isn't dismissed with it.
pub fn Notebook.dismiss_notice(edit self, seen: Str) {
  claim identical(@progress, old @progress)
  claim @notice == if old @notice == seen { none } else { old @notice }

  if @notice == seen { @notice = none }
}

pub fn Notebook.latest(self) -> Case { @bookmarks.last() else Case {} }

pub fn Notebook.latest_in(self, weather: Weather) -> Case {
  @bookmarks.first_where(case => case.weather == weather) else Case { weather }
}
