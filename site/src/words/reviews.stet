// The mat's review of each guest. It goes by what they did in this case, and only speaks of an
// order that the overlaps settle.
import ../rules/prints { Facing }
import ../rules/progress { Progress }
import ../rules/puzzle { Puzzle, Question }
import ../rules/visitors { Visitor }
import ./phrases { titles }

pub type Stars = Int where 1 <= it <= 5

pub data Review { key visitor: Visitor, stars: Stars, opinion: Text, facts: Text }

// The edition picks among the things that the mat has to say, so that cases don't all read alike.
pub fn unlocked(progress: Progress, puzzle: Puzzle, edition: Size) -> List<Review> {
  claim if progress.stage(puzzle) is :solved {
    every visitor: Visitor { result.any(review => review.visitor == visitor) }
  } else {
    result.is_empty()
  }

  if progress.stage(puzzle) is not :solved { return [] }
  Visitor.all.map(visitor => review_of(visitor, puzzle, edition))
}

// A guest starts with two stars. They gain one for facing the door and one for being trodden on,
// and lose one for each guest that they're known to have trodden on.
fn review_of(visitor: Visitor, puzzle: Puzzle, edition: Size) -> Review {
  pairs = puzzle.ordered_pairs()
  direct = pairs.filter(pair => pair.chain.size == 1)
  victims = came_before(visitor, direct)
  is_victim = not came_after(visitor, direct).is_empty()
  facing = puzzle.truth.print_of(visitor).facing
  opinions = opinions_of(visitor).lines()
  Review {
    visitor,
    stars: max(2 + [facing == :door, is_victim].count(it => it) - victims.size, 1),
    opinion: "{opinions[edition % opinions.size]}{conduct(victims, is_victim)}",
    facts: "Faced {facing.phrase}. {arrival(visitor, pairs)}",
  }
}

fn came_before(visitor: Visitor, pairs: [Question]) -> List<Visitor> {
  pairs.filter(pair => pair.later == visitor).map(pair => pair.earlier)
}

fn came_after(visitor: Visitor, pairs: [Question]) -> List<Visitor> {
  pairs.filter(pair => pair.earlier == visitor).map(pair => pair.later)
}

fn conduct(victims: [Visitor], is_victim: Bool) -> Text {
  if not victims.is_empty() { return " Trod all over {titles(victims)}, too." }
  if is_victim { " Was trodden on later, and now knows how it feels." } else { "" }
}

fn arrival(visitor: Visitor, pairs: [Question]) -> Text {
  match (titles(came_before(visitor, pairs)), titles(came_after(visitor, pairs))) {
    ("", "") => "Could have come at any time."
    (earlier, "") => "Came after {earlier}."
    ("", later) => "Came before {later}."
    (earlier, later) => "Came after {earlier}, and before {later}."
  }
}

// Each line is one opinion.
table opinions_of(visitor: Visitor) -> Str {
  :postie => """
    Delivered one gas bill and half a building site.
    Rang twice. Wiped not once.
    Left a card saying “Sorry we missed you.” Did not miss me.
    Neither snow nor rain can stop this person. I have asked them both.
    Handles everything with care, from the ankles up.
    """
  :aunt   => """
    I did not book acupuncture.
    The whole weight of her opinions, on one square centimeter.
    Called me “rustic.” I am imported.
    Said that she could not stay, and stood on me saying so for an hour.
    Has been in next door’s roses again. I have the evidence.
    """
  :yeti   => """
    They say there is no proof that he exists. I am the proof.
    Took his shoes off, which would be polite if he had ever had any.
    Abominable is a strong word, and I have thought hard about it.
    Cold feet. Came in anyway.
    Five toes, and a separate grievance for each.
    """
  :goose  => """
    Was not invited. Is never invited.
    Brought the pond. Left with a teaspoon.
    Held eye contact throughout.
    I am choosing to believe that it was only mud.
    Honked at my monocle, and then tried to eat it.
    """
  :horse  => """
    I am told that the shoe is lucky. For whom?
    Half a ton, on one leg. Show-off.
    Asked to wipe, and voted neigh.
    Mistook my fringe for lunch.
    Was evidently born in a barn.
    """
  :wizard => """
    Can fly. Chose not to.
    Arrived precisely when he meant to. So did the bog.
    Asked whether I was related to a carpet that he used to drive.
    The stain has started whispering.
    Can make anything vanish, apparently, except this.
    """
}

pub data Rating { stars: Stars, opinion: Text }

// The player loses a star for each question that they missed, and for each hint.
pub fn rate_player(progress: Progress) -> Rating {
  stars = max(5 - progress.missed.size - progress.hints_taken, 1)
  Rating { stars, opinion: opinion_of_player(stars) }
}

table opinion_of_player(stars: Stars) -> Str {
  5    => "Did not put a foot wrong. You may come in."
  4    => "Very nearly spotless. You may stand on me briefly."
  3    => "Adequate. Kindly use the side entrance."
  else => "Got there in the end, by way of every puddle."
}
