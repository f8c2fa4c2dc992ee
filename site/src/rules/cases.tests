// A link holds only a case's name. A save adds the player's prints, and the positions of the
// questions that they've answered or missed. So if a checksum changes, links and saves that people
// already have would come to mean something else. Don't just paste in the new values.
import crc
import ./generator
import ./hints
import ./layers
import ./mat
import ./progress { Progress }
import ./puzzle { Puzzle }
import ./sheet { Sheet }
import ./story { Clue }

// All that a case's name stands for: its clues, its answer, its replay and its questions in order.
fn transcript(made: Puzzle) -> Text {
  clues = made.clues.map(clue => symbol_of(clue))
  prints = made.truth.prints.map(print => "{mat.name_of(print.pivot)} {print.facing.name}")
  arrivals = made.truth.arrivals().map(it => "{it.initial}")
  questions = made.questions().map(it => "{it.earlier.initial}<{it.later.initial}")
  [clues.join(""), prints.join(", "), arrivals.join(" "), questions.join(" ")].join("\n")
}

fn symbol_of(clue: Clue) -> Text {
  match clue {
    :trodden(times) => "{times}"
    :mud(last) => "{last.initial}"
    :silent => "."
  }
}

const batch_size = 111

table pinned_checksums(weather: Weather) -> Str {
  :drizzle  => "fff96272 f0b4544c ee7865aa fda3f874 7853597e 2bad7915 cc2e9abf cf06eb2d 65786661"
  :shower   => "ed1be9fe 4e323f02 bf69b903 fa585ddd 05c67641 998d9e60 8d2cbf06 0bee5f51 52071257"
  :downpour => "c5c79b8b 3859fc8a e74a2c5c d23cbdfb 2fbbfe22 239b7d40 bb028e23 1ee912b5 3caf76ed"
}

test "a transcript has a case's clues, prints, arrivals and questions" {
  expect transcript(generator.generate(Case { number: 2 })) == """
    01.00001W000.01W.H03A101G1Y11P100Y1
    A3 door, F3 right, F4 street, C4 left, E4 street, B2 door
    P A H W G Y
    P<W A<H H<G H<Y A<Y A<G
    """
}

// Follows the hints and answers the questions, which has to leave only the last mud on each square.
fn play_through(made: Puzzle, weather: Weather) {
  var sheet = Sheet()
  for _ in made.truth.prints {
    some(:lead(lead)) = hints.find(sheet, made) else panic("there's no lead")
    expect Int(lead.wits) <= Int(weather.wits)
    sheet.place(made.truth.print_of(lead.visitor))
  }

  var progress = Progress()
  progress.revise(sheet, made)
  while progress.stage(made) is :asking(question) { progress.answer(question.earlier, made) }
  expect progress.stage(made) is :solved

  links = progress.links(made)
  for square in 0..mat.square_count {
    shown = layers.on_top(made.truth.prints, links, square)
    expect shown.size <= 1 and shown.first()?.visitor == made.truth.top_mud(square)
  }
}

// This is one test because most of its time goes on generating the puzzles.
test "every case stays as it was published, and can be played through to its true colors" {
  set_time_limit(120s)
  weather = each(Weather.drizzle, Weather.shower, Weather.downpour)
  batch = each(0..9)
  pinned = pinned_checksums(weather).split(' ').list()
  expect pinned.size * batch_size == last_number
  puzzles = List.filled_by(batch_size, i => generator.generate(Case {
    weather,
    number: batch * batch_size + i + 1,
  }))

  expect crc.crc32(0, puzzles.map(transcript).join("\n")).hex(8) == pinned[batch]
  for made in puzzles { play_through(made, weather) }
}
