// A puzzle is a set of clues with exactly one answer, and the questions that it's fair to ask.
import ./knowledge
import ./order { Link }
import ./solver { Wits }
import ./story { Clues, Story }
import ./visitors { Visitor }

pub type Puzzle { pub readonly clues: Clues, pub readonly truth: Story }
  // The mat never lies.
  claim @truth.explains(@clues)
  // No other prints explain the clues, whatever order they're made in.
  claim every story: Story {
    if story.explains(@clues) { story.prints == @truth.prints }
  }

// Returns none unless the clues are true, and these wits are enough to solve them.
pub fn checked(truth: Story, clues: Clues, wits: Wits) -> Puzzle? {
  if truth.explains(clues) and solver.leads_to(truth, clues, wits) {
    Puzzle { clues, truth }
  } else {
    none
  }
}

// Asks which of two visitors came first. The chain is the evidence for the answer.
pub data Question { earlier: Visitor, later: Visitor, chain: List<Link> }

// The two visitors, in an order that doesn't give the answer away.
pub fn Question.choices(self) -> List<Visitor> {
  Visitor.all.filter(visitor => visitor == @earlier or visitor == @later)
}

// Every pair of visitors whom the overlaps put in order.
pub fn Puzzle.ordered_pairs(self) -> List<Question> {
  claim every question in result { is_settled(question, @clues) }

  links = order.find_links(@clues, knowledge.assuming(@truth.prints))
  var pairs = List<Question>()
  for earlier in Visitor.all {
    invariant every question in pairs { is_settled(question, @clues) }

    for later in Visitor.all {
      chain = order.chain(links, earlier, later) else continue
      pairs.push(Question { earlier, later, chain })
    }
  }

  pairs
}

// Whether the question has the same answer in every explanation of the clues.
pub spec fn is_settled(question: Question, clues: Clues) -> Bool {
  every story: Story {
    if story.explains(clues) { story.came_before(question.earlier, question.later) }
  }
}

// Asking about every chain would be a chore, so only the longest are asked.
const chained_question_count = 2

// First come the pairs that a single square settles, and then those that take a chain.
pub fn Puzzle.questions(self) -> List<Question> {
  claim every question in result { is_settled(question, @clues) }

  pairs = @ordered_pairs()
  direct = pairs.filter(pair => pair.chain.size == 1)
  chained = pairs.filter(pair => pair.chain.size > 1).sorted_by(pair => pair.chain.size)

  // Going by the squares keeps the order of the questions from giving their answers away.
  direct.sorted_by(pair => pair.chain[0].square) + chained.last_items(chained_question_count)
}
