// A puzzle is a set of clues with exactly one answer, and the questions that it's fair to ask.
import ./knowledge
import ./mat { square_count }
import ./order { Link }
import ./solver { Wits }
import ./story { Clues, Story }
import ./timetable
import ./visitors { Visitor }

part proofs/puzzle

pub type Puzzle { pub readonly clues: Clues, pub readonly truth: Story }
  // The mat never lies.
  claim @truth.explains(@clues)
  // No other prints explain the clues, whatever order they're made in.
  claim every story: Story {
    if story.explains(@clues) { story.prints == @truth.prints }
  }

// Returns none unless the clues are true, and these wits are enough to solve them.
pub fn checked(truth: Story, clues: Clues, wits: Wits) -> Puzzle? {
  if truth.explains(clues) and solver.leads_to(truth, clues, wits) {
    Puzzle { clues, truth }
  } else {
    none
  }
}

// Asks which of two visitors came first. The chain is the evidence for the answer.
pub data Question { earlier: Visitor, later: Visitor, chain: List<Link> }

// The two visitors, in an order that doesn't give the answer away.
pub fn Question.choices(self) -> List<Visitor> {
  claim every visitor: Visitor {
    result.has(visitor) == (visitor == @earlier or visitor == @later)
  }

  claim every i in 1..result.size { Int(result[i - 1]) < Int(result[i]) }

  Visitor.all.filter(visitor => visitor == @earlier or visitor == @later)
}

// Whether this one square settles the pair: both trod on it, and it shows the later one's mud.
pub spec fn Puzzle.shows(self, link: Link) -> Bool {
  @clues[link.square] == :mud(link.later)
    and link.earlier != link.later
    and @truth.trod_on(link.earlier, link.square)
}

fn Puzzle.links(self) -> List<Link> {
  claim every link: Link { result.has(link) == @shows(link) }
  claim every story: Story {
    if story.explains(@clues) { order.respects(story, result) }
  }

  order.find_links(@clues, knowledge.assuming(@truth.prints))
}

pub spec fn times_asked(questions: [Question], earlier: Visitor, later: Visitor) -> Int {
  questions.count(question => question.earlier == earlier and question.later == later)
}

pub spec fn is_always_before(earlier: Visitor, later: Visitor, clues: Clues) -> Bool {
  every story: Story {
    if story.explains(clues) { story.came_before(earlier, later) }
  }
}

// Every pair of visitors whom the overlaps put in order.
pub fn Puzzle.ordered_pairs(self) -> List<Question> {
  claim every question in result { is_settled(question, @clues) }
  claim every question in result { question.is_borne_out_by(@links()) }
  claim every earlier: Visitor {
    every later: Visitor {
      times_asked(result, earlier, later)
        == if order.precedes(@links(), earlier, later) { 1 } else { 0 }
    }
  }

  // No pair is overlooked that every explanation of the clues agrees on.
  claim every earlier: Visitor {
    every later: Visitor {
      if is_always_before(earlier, later, @clues) { times_asked(result, earlier, later) == 1 }
    }
  }

  links = @links()
  prove every earlier: Visitor {
    every later: Visitor {
      if is_always_before(earlier, later, @clues) { order.precedes(links, earlier, later) }
    }
  } by {
    overlooks_nothing(self, links, earlier, later)
  }

  var pairs = List<Question>()
  for row, earlier in Visitor.all {
    invariant every question in pairs {
      is_settled(question, @clues) and question.is_borne_out_by(links)
    }

    invariant is_listed_up_to(pairs, links, row, 0)

    for column, later in Visitor.all {
      invariant is_listed_up_to(pairs, links, row, column)

      chain = order.chain(links, earlier, later) else continue
      pairs.push(Question { earlier, later, chain })
    }
  }

  pairs
}

// Whether the evidence is a chain of these links, and is a single one wherever that would do.
spec fn Question.is_borne_out_by(self, links: [Link]) -> Bool {
  order.is_chain(@chain, links, @earlier, @later) and every link in links {
    if link.earlier == @earlier and link.later == @later { @chain.size == 1 }
  }
}

// Whether the question has the same answer in every explanation of the clues.
pub spec fn is_settled(question: Question, clues: Clues) -> Bool {
  is_always_before(question.earlier, question.later, clues)
}

// Asking about every chain would be a chore, so only the longest are asked.
const chained_question_count = 2

// First come the pairs that a single square settles, and then those that take a chain.
pub fn Puzzle.questions(self) -> List<Question> {
  claim every question in result { is_settled(question, @clues) }
  claim every question in result { question.is_borne_out_by(@links()) }

  // Each pair that one square settles is asked, and no pair is asked twice.
  claim every link: Link {
    if @shows(link) { times_asked(result, link.earlier, link.later) == 1 }
  }

  claim every earlier: Visitor {
    every later: Visitor { times_asked(result, earlier, later) <= 1 }
  }

  // Two of the other pairs are asked too, or as many as there are.
  claim result.count(question => question.chain.size > 1)
    == min(@ordered_pairs().count(pair => pair.chain.size > 1), 2)

  pairs = @ordered_pairs()
  prove every link in @links() { times_asked(pairs, link.earlier, link.later) == 1 } by {
    order.link_precedes(@links(), link)
  }

  worth_asking(pairs)
}

fn worth_asking(pairs: [Question]) -> List<Question> {
  claim every question in result { pairs.has(question) }
  claim result.count(question => question.chain.size > 1)
    == min(pairs.count(pair => pair.chain.size > 1), chained_question_count)
  claim every earlier: Visitor {
    every later: Visitor {
      times_asked(pairs.filter(pair => pair.chain.size == 1), earlier, later)
        <= times_asked(result, earlier, later)
        <= times_asked(pairs, earlier, later)
    }
  }

  direct = pairs.filter(pair => pair.chain.size == 1)
  chained = pairs.filter(pair => pair.chain.size > 1).sorted_by(pair => pair.chain.size)
  longest = chained.last_items(chained_question_count)
  prove every earlier: Visitor {
    every later: Visitor {
      times_asked(direct, earlier, later) + times_asked(chained, earlier, later)
        <= times_asked(pairs, earlier, later)
    }
  }

  prove every earlier: Visitor {
    every later: Visitor {
      times_asked(longest, earlier, later) <= times_asked(chained, earlier, later)
    }
  }

  // Going by the squares keeps the order of the questions from giving their answers away.
  direct.sorted_by(pair => pair.chain[0].square) + longest
}
