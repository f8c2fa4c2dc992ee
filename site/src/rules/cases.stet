// A case is the name of a puzzle, such as "shower-12". It gives the same puzzle to everyone.
import json { Json }
import ./solver { Wits }

// A case needs all of its weather's wits, and keeps at least `clue_count` clues.
pub table Weather | title: Str | wits: Wits  | clue_count: Int {
  drizzle         | "Drizzle"  | :one_by_one | 32
  shower          | "Shower"   | :pencil     | 24
  downpour        | "Downpour" | :order      | 18
}

pub const last_number = 999

pub type Number = Int where 1 <= it <= last_number

pub data Case { weather: Weather = :drizzle, number: Number = 1 }

Case is Json

// Returns none past either end of the weather's cases.
pub fn Case.plus(self, steps: Int) -> Case? {
  Case { ..self, number: try Number.of(@number + steps) }
}

pub fn Case.name(self) -> Text { "{@weather.name}-{@number}" }

pub fn Case.parse(name: Str) -> Case? {
  (weather, some(number)) = name.cut('-') else return none
  Case { weather: try Weather.from_name(weather), number: try Number.of(try number.to_int()) }
}

expect Case.parse("shower-12") == Case { weather: :shower, number: 12 }

expect ["", "shower", "hail-1", "shower-0", "shower-1000", "shower-1-1"].all(
  name => Case.parse(name) is none
)

test "a case's name reads back" (case: Case) { expect Case.parse(case.name()) == case }
