// What the mat is saying, and the face that it says it with.
import ../draw/face { Mood }
import ../words/complaints
import ../words/questions
import ./game
import ./gesture
import ./hinting
import ./replay
import ./sheets

pub data Remark { text: Text, mood: Mood }

pub live remark = match game.stage {
  :placing => while_placing()
  :asking(question) if game.progress.has_just_missed() => Remark {
    text: questions.correct(question),
    mood: :cross,
  }
  :asking(question) => Remark {
    text: questions.ask(question, game.progress.answered),
    mood: :curious,
  }
  :solved if replay.arrived is some(arrived) => Remark {
    text: questions.retell(arrived),
    mood: :haughty,
  }
  :solved => Remark {
    text: "At last, somebody who listens. I have reviewed all six of them, and you as well.",
    mood: :pleased,
  }
}

// The words for the square under the cursor.
pub live readout = gesture.cursor.map(
  square => complaints.describe(square, game.puzzle.clues[square], sheets.in_sight)
)

// On a short screen, the words are out of sight from the buttons that cost a star.
pub fn bring_into_view() { Window.scroll_into_view("speech") }

fn while_placing() -> Remark {
  sheet = sheets.saved

  // A hint that names a wrong print or a false mark is an objection already.
  if hinting.hint is not some(:misplaced(_) | :false_mark(_))
      and complaints.complaint(sheet, game.puzzle.clues) is some(text) {
    return Remark { text, mood: :cross }
  }

  if hinting.hint is some(hint) {
    return Remark { text: complaints.advice(hint), mood: :curious }
  }

  Remark { text: complaints.small_talk(sheet.placed().size), mood: :haughty }
}
