// The case that's open, and the player's progress with it.
import ../rules/cases { Case }
import ../rules/generator
import ../rules/progress { Progress }

pub live puzzle = generator.generate(Case {})
pub var progress = Progress()
