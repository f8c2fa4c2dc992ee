// All that's kept from one visit to the next.
import json { Json }
import ./cases { Case, Weather }
import ./progress { Progress }

pub data Notebook {
  // These are kept by the case's name.
  progress: Map<Text, Progress> = Map(),
  // The case that was last open in each weather, with the latest at the end.
  bookmarks: List<Case> = [],
}

Notebook is Json

pub fn Notebook.progress_in(self, case: Case) -> Progress {
  @progress.get(case.name()) else Progress()
}

pub fn Notebook.bookmark(edit self, case: Case) {
  @bookmarks.retain(other => other.weather != case.weather)
  @bookmarks.push(case)
}

pub fn Notebook.latest(self) -> Case { @bookmarks.last() else Case {} }

pub fn Notebook.latest_in(self, weather: Weather) -> Case {
  @bookmarks.first_where(case => case.weather == weather) else Case { weather }
}
