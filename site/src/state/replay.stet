// Brings the visitors of a solved case back in, one at a time.
import ../rules/visitors { Visitor }
import ./game

// Those who have come in so far, or none if no replay is running.
pub var arrived: List<Visitor>? = none

pub action play() {
  restart if running

  arrivals = game.puzzle.truth.arrivals()
  for count in 0..=arrivals.size {
    @arrived = arrivals[..count].list()
    await sleep(750ms)
  }

  await sleep(1.5s)
  @arrived = none
}

task stop_with_case {
  restart on game.case, game.stage is :placing

  play.stop()
  @arrived = none
}
