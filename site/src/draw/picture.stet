// Draws everything that lies on the mat.
import browser
import ../rules/story { Clues }
import ../rules/verdicts { Verdict }
import ./badges
import ./face { Mood }
import ./geometry { center_of }
import ./pens { Pen, draw_at }

pub data Scene { clues: Clues, verdicts: List<Verdict>, mood: Mood }

pub fn draw(pen: Pen, scene: Scene) {
  pen.clear_rect(0, 0, geometry.width, geometry.height)
  for square, clue in scene.clues {
    draw_at(pen, center_of(square), () => badges.draw(pen, clue, scene.verdicts[square]))
  }

  face.draw(pen, scene.mood, none)
}
