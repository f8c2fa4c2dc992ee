// The drops of mud that fly out when a print lands.
import browser
import math { tau }
import random
import ../rules/prints { Print }
import ./geometry { center_of }
import ./mud
import ./pens { Pen }

const flight = 450ms
const drops_per_square = 5

pub data Splash { print: Print, started: MonotonicTime }

pub fn Splash.is_over(self, now: MonotonicTime) -> Bool { now - @started >= flight }

pub fn Splash.draw(self, pen: Pen, now: MonotonicTime) {
  left = 1.0 - F64((now - @started).ms()) / F64(flight.ms())

  // The same seed gives the same drops in every frame.
  var rng = random.new(@print.pivot)
  for square in @print.squares() {
    center = center_of(square)
    for _ in 0..drops_per_square {
      angle = rng.float() * tau
      distance = 35.0 + (20.0 + 45.0 * rng.float()) * (1.0 - left * left)
      radius = (4.0 + 7.0 * rng.float()) * left
      pens.circle(pen, center.x + distance * angle.cos(), center.y + distance * angle.sin(), radius)
      pens.fill(pen, mud.color_of(@print.visitor))
    }
  }
}
