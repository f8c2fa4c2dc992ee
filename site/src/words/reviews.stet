// The mat's review of each guest. It goes by what they did in this case, and only speaks of an
// order that the overlaps settle.
import ../rules/mat { Square }
import ../rules/prints { Facing }
import ../rules/progress { Progress }
import ../rules/puzzle { Puzzle, Question, is_always_before }
import ../rules/visitors { Visitor }
import ./phrases { titles }

pub type Stars = Int where 1 <= it <= 5

pub data Review { key visitor: Visitor, stars: Stars, opinion: Text, facts: Text }

// The edition picks among the things that the mat has to say, so that cases don't all read alike.
pub fn unlocked(progress: Progress, puzzle: Puzzle, edition: Size) -> List<Review> {
  claim if progress.stage(puzzle) is :solved {
    every visitor: Visitor { result.any(review => review.visitor == visitor) }
  } else {
    result.is_empty()
  }

  claim every review in result { review.stars == stars_due(review.visitor, puzzle) }

  if progress.stage(puzzle) is not :solved { return [] }
  Visitor.all.map(visitor => review_of(visitor, puzzle, edition))
}

// A guest starts with two stars. They gain one for facing the door and one for being trodden on,
// and lose one for each guest that they're known to have trodden on.
fn review_of(visitor: Visitor, puzzle: Puzzle, edition: Size) -> Review {
  claim result.visitor == visitor and result.stars == stars_due(visitor, puzzle)

  overlaps = settled_overlaps(puzzle)
  victims = came_before(visitor, overlaps)
  is_victim = not came_after(visitor, overlaps).is_empty()
  facing = puzzle.truth.print_of(visitor).facing
  opinions = opinions_of(visitor).lines()
  Review {
    visitor,
    stars: max(2 + [facing == :door, is_victim].count(it => it) - victims.size, 1),
    opinion: "{opinions[edition % opinions.size]}{conduct(victims, is_victim)}",
    facts: "Faced {facing.phrase}. {arrival(visitor, puzzle.ordered_pairs())}",
  }
}

spec fn stars_due(visitor: Visitor, puzzle: Puzzle) -> Int {
  faces_door = puzzle.truth.print_of(visitor).facing == :door
  is_victim = Visitor.all.any(other => is_known_over(puzzle, other, visitor))
  victims = Visitor.all.filter(other => is_known_over(puzzle, visitor, other))
  max(2 + Int(faces_door) + Int(is_victim) - victims.size, 1)
}

// Whether the two prints share a square, and `over` came later in every explanation of the clues.
spec fn is_known_over(puzzle: Puzzle, over: Visitor, under: Visitor) -> Bool {
  is_always_before(under, over, puzzle.clues) and any square: Square {
    puzzle.truth.trod_on(over, square) and puzzle.truth.trod_on(under, square)
  }
}

fn settled_overlaps(puzzle: Puzzle) -> List<Question> {
  claim every over: Visitor {
    every under: Visitor {
      has_pair(result, under, over) == is_known_over(puzzle, over, under)
    }
  }

  truth = puzzle.truth
  pairs = puzzle.ordered_pairs()
  overlaps = pairs.filter(pair => truth.print_of(pair.later).overlaps(truth.print_of(pair.earlier)))
  prove every pair in overlaps { is_known_over(puzzle, pair.later, pair.earlier) }
  prove every over: Visitor {
    every under: Visitor {
      if is_known_over(puzzle, over, under) { has_pair(overlaps, under, over) }
    }
  } by {
    prove has_pair(pairs, under, over)
    prove truth.print_of(over).overlaps(truth.print_of(under))
  }

  overlaps
}

fn has_pair(pairs: [Question], earlier: Visitor, later: Visitor) -> Bool {
  pairs.any(pair => pair.earlier == earlier and pair.later == later)
}

fn came_before(visitor: Visitor, pairs: [Question]) -> List<Visitor> {
  Visitor.all.filter(other => has_pair(pairs, other, visitor))
}

fn came_after(visitor: Visitor, pairs: [Question]) -> List<Visitor> {
  Visitor.all.filter(other => has_pair(pairs, visitor, other))
}

fn conduct(victims: [Visitor], is_victim: Bool) -> Text {
  if not victims.is_empty() { return " Trod all over {titles(victims)}, too." }
  if is_victim { " Was trodden on later, and now knows how it feels." } else { "" }
}

fn arrival(visitor: Visitor, pairs: [Question]) -> Text {
  match (titles(came_before(visitor, pairs)), titles(came_after(visitor, pairs))) {
    ("", "") => "Could have come at any time."
    (earlier, "") => "Came after {earlier}."
    ("", later) => "Came before {later}."
    (earlier, later) => "Came after {earlier}, and before {later}."
  }
}

// Each line is one opinion.
table opinions_of(visitor: Visitor) -> Str {
  :postie => """
    Delivered one gas bill and half a building site.
    Rang twice. Wiped not once.
    Left a card saying “Sorry we missed you.” Did not miss me.
    Neither snow nor rain can stop this person. I have asked them both.
    Handles everything with care, from the ankles up.
    """
  :aunt   => """
    I did not book acupuncture.
    The whole weight of her opinions, on one square centimeter.
    Called me “rustic.” I am imported.
    Said that she could not stay, and stood on me saying so for an hour.
    Has been in next door’s roses again. I have the evidence.
    """
  :yeti   => """
    They say there is no proof that he exists. I am the proof.
    Took his shoes off, which would be polite if he had ever had any.
    Abominable is a strong word, and I have thought hard about it.
    Cold feet. Came in anyway.
    Five toes, and a separate grievance for each.
    """
  :goose  => """
    Was not invited. Is never invited.
    Brought the pond. Left with a teaspoon.
    Held eye contact throughout.
    I am choosing to believe that it was only mud.
    Honked at my monocle, and then tried to eat it.
    """
  :horse  => """
    I am told that the shoe is lucky. For whom?
    Half a ton, on one leg. Show-off.
    Asked to wipe, and voted neigh.
    Mistook my fringe for lunch.
    Was evidently born in a barn.
    """
  :wizard => """
    Can fly. Chose not to.
    Arrived precisely when he meant to. So did the bog.
    Asked whether I was related to a carpet that he used to drive.
    The stain has started whispering.
    Can make anything vanish, apparently, except this.
    """
}

pub data Rating { stars: Stars, opinion: Text }

// The player loses a star for each question that they missed, and for each hint.
pub fn rate_player(progress: Progress) -> Rating {
  stars = max(5 - progress.missed.size - progress.hints_taken, 1)
  Rating { stars, opinion: opinion_of_player(stars) }
}

table opinion_of_player(stars: Stars) -> Str {
  5    => "Did not put a foot wrong. You may come in."
  4    => "Very nearly spotless. You may stand on me briefly."
  3    => "Adequate. Kindly use the side entrance."
  else => "Got there in the end, by way of every puddle."
}
