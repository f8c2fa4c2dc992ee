// Solves a puzzle as a person would, by ruling prints out until one is left for each visitor. It
// never has to guess and back up.
import ./knowledge { Knowledge }
import ./mat { Square }
import ./objections
import ./prints { Print, all_prints }
import ./story { Clues, Story }
import ./visitors { Visitor, visitor_count }

// How hard the solver thinks. With `:one_by_one`, it only takes account of prints that it's sure
// of. With `:pencil`, it also knows which squares the other visitors must or can't have trodden on.
// With `:order`, it also sees that nobody can have come before themselves.
pub type Wits = one_by_one | pencil | order

// The prints that each visitor might still have left, in the order of `Visitor.all`.
pub data Options { prints: List<List<Print>> } where prints.size == visitor_count

pub spec fn Options.include(self, story: Story) -> Bool {
  every i in 0..visitor_count { @prints[i].has(story.prints[i]) }
}

pub fn all_options() -> Options {
  claim every story: Story { result.include(story) }

  Options { prints: Visitor.all.map(visitor => all_prints(visitor)) }
}

pub fn Options.total(self) -> Int { @prints.sum(options => options.size) }

pub fn Options.known_by(self, wits: Wits) -> Knowledge {
  claim every story: Story {
    if @include(story) { result.is_true_of(story) }
  }

  var known = Knowledge {}
  for i, options in @prints {
    if wits != :one_by_one or options.size == 1 {
      known.treads[i] = knowledge.treads_of_any(options)
    }
  }

  known
}

// The squares whose clues rule this print out, or none if it may yet be right.
pub fn witnesses_against(
  print: Print,
  clues: Clues,
  known: Knowledge,
  wits: Wits,
) -> List<Square>? {
  claim every story: Story {
    if story.explains(clues)
        and known.is_true_of(story)
        and story.print_of(print.visitor) == print {
      result is none
    }
  }

  // Those squares rule it out without help from any others.
  claim every story: Story {
    if result is some(squares)
        and known.is_true_of(story)
        and story.print_of(print.visitor) == print {
      any square in squares { not story.bears_out(clues[square], square) }
    }
  }

  supposed = known.supposing(print)
  if objections.first_broken(clues, supposed) is some(square) { return [square] }
  if wits != :order { return none }
  ring = try objections.paradox(clues, supposed)
  ring.map(link => link.square)
}

// Does one round of ruling out.
pub fn Options.narrowed(self, clues: Clues, wits: Wits) -> Options {
  claim every story: Story {
    if story.explains(clues) and @include(story) { result.include(story) }
  }

  known = @known_by(wits)
  Options { prints: @prints.map(options => survivors(options, clues, known, wits)) }
}

fn survivors(options: [Print], clues: Clues, known: Knowledge, wits: Wits) -> List<Print> {
  claim every story: Story {
    if story.explains(clues) and known.is_true_of(story) {
      every print in options {
        if story.print_of(print.visitor) == print { result.has(print) }
      }
    }
  }

  options.filter(print => witnesses_against(print, clues, known, wits) is none)
}

// Rules out all that it can, and never a print that some explanation of the clues has.
pub fn deduce(clues: Clues, wits: Wits) -> Options {
  claim every story: Story {
    if story.explains(clues) { result.include(story) }
  }

  var options = all_options()
  loop {
    // No round loses an explanation, so if one print each is left, there can be no other answer.
    invariant every story: Story {
      if story.explains(clues) { options.include(story) }
    }

    fewer = options.narrowed(clues, wits)
    if fewer.total() == options.total() { return options }
    options = fewer
  }
}

// Whether the clues lead, with these wits, to this story's prints and no others.
pub fn leads_to(truth: Story, clues: Clues, wits: Wits) -> Bool {
  claim every story: Story {
    if result and story.explains(clues) { story.prints == truth.prints }
  }

  options = deduce(clues, wits)
  every i in 0..visitor_count { options.prints[i] == [truth.prints[i]] }
}
