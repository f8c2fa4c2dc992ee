// Makes up puzzles. Nothing here has to be trusted, since only `puzzle.checked` can make a Puzzle.
import random { Rng }
import ./cases { Case, Weather }
import ./knowledge
import ./mat { Square, square_count }
import ./order
import ./prints { Print, all_prints }
import ./puzzle { Puzzle }
import ./solver { Wits }
import ./story { Clue, Clues, Story }
import ./visitors { Visitor }

pub fn generate(case: Case) -> Puzzle {
  var rng = random.stream(case.number, Int(case.weather))
  loop {
    truth = random_story(edit rng)
    if not is_well_spread(truth) { continue }
    clues = pick_clues(truth, case.weather, edit rng) else continue
    if is_too_easy(truth, clues, case.weather) { continue }
    if puzzle.checked(truth, clues, case.weather.wits) is some(found) { return found }
  }
}

fn random_story(edit rng: Rng) -> Story {
  var times = [1, 2, 3, 4, 5, 6]
  rng.shuffle(edit times)

  // allow(slow-guard): It only compares six times.
  Story {
    prints: [
      random_print(:postie, edit rng),
      random_print(:aunt, edit rng),
      random_print(:yeti, edit rng),
      random_print(:goose, edit rng),
      random_print(:horse, edit rng),
      random_print(:wizard, edit rng),
    ],
    times,
  }
}

fn random_print(visitor: Visitor, edit rng: Rng) -> Print {
  rng.choice(all_prints(visitor)) else panic("every sole fits somewhere")
}

// A few overlaps make a dull case, and a heap makes an unreadable one.
fn is_well_spread(truth: Story) -> Bool {
  counts = List.filled_by(square_count, square => truth.times_trodden(square))
  5 <= counts.count(times => times >= 2) <= 8 and counts.sum(times => max(times - 2, 0)) <= 1
}

// Starts with a report from every square, and silences those that the puzzle can do without.
fn pick_clues(truth: Story, weather: Weather, edit rng: Rng) -> Clues? {
  var clues: Clues = [Clue.silent; square_count]
  for square in 0..square_count { clues[square] = random_report(truth, square, edit rng) }
  if not is_playable(truth, clues, weather) { return none }

  var squares = mat.squares_where(_ => true)
  rng.shuffle(edit squares)
  for square in squares {
    if clues.count(clue => clue != :silent) == weather.clue_count { break }
    report = replace(edit clues[square], :silent)
    if not is_playable(truth, clues, weather) { clues[square] = report }
  }

  clues
}

// Colors are likelier on overlaps, since those are what tell the order.
fn random_report(truth: Story, square: Square, edit rng: Rng) -> Clue {
  times = truth.times_trodden(square)
  shows_color = rng.below(100) < if times > 1 { 65 } else { 30 }
  if shows_color and truth.top_mud(square) is some(last) { :mud(last) } else { :trodden(times) }
}

fn is_playable(truth: Story, clues: Clues, weather: Weather) -> Bool {
  // In all but the worst weather, each visitor's mud shows somewhere, as a place to start.
  if weather != :downpour and not Visitor.all.all(visitor => clues.has(:mud(visitor))) {
    return false
  }

  tells_enough_order(truth, clues) and solver.leads_to(truth, clues, weather.wits)
}

// The clues have to settle whose mud is on top of every square, so that the finished picture is
// certain. They also have to make a chain, so that there's more to the order than reading it off.
fn tells_enough_order(truth: Story, clues: Clues) -> Bool {
  links = order.find_links(clues, knowledge.assuming(truth.prints))
  for square in 0..square_count {
    treaders = Visitor.all.filter(visitor => truth.trod_on(visitor, square))
    if order.could_be_last(links, treaders).size > 1 { return false }
  }

  Visitor.all.any(
    first => Visitor.all.any(last => (order.chain(links, first, last)?.size else 0) > 1)
  )
}

fn is_too_easy(truth: Story, clues: Clues, weather: Weather) -> Bool {
  lesser_wits = Wits.all.get(Int(weather.wits) - 1) else return false
  solver.leads_to(truth, clues, lesser_wits)
}
