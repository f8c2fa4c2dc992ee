// What the mat is saying, and the face that it says it with.
import ../draw/face { Mood }
import ../words/complaints
import ../words/hints
import ../words/questions
import ../words/small_talk
import ./game
import ./hinting
import ./replay
import ./sheets

pub data Remark { text: Text, mood: Mood }

pub live remark = match game.stage {
  :placing => while_placing()
  :asking(question) if game.progress.has_just_missed() => Remark {
    text: questions.after_wrong_answer(question),
    mood: :cross,
  }
  :asking(question) => Remark {
    text: questions.ask(question, game.progress.answered),
    mood: :curious,
  }
  :solved if replay.arrived is some(arrived) => Remark {
    text: small_talk.during_replay(arrived),
    mood: :haughty,
  }
  :solved => Remark { text: small_talk.when_solved, mood: :pleased }
}

// On a short screen, the words are out of sight from the buttons that cost a star.
pub fn bring_into_view() { Window.scroll_into_view("speech") }

fn while_placing() -> Remark {
  sheet = sheets.saved

  // A hint that names a wrong print or a false mark is an objection already.
  if hinting.hint is not some(:misplaced(_) | :false_mark(_))
      and complaints.complaint(sheet, game.puzzle.clues) is some(text) {
    return Remark { text, mood: :cross }
  }

  if hinting.hint is some(hint) { return Remark { text: hints.in_words(hint), mood: :curious } }

  Remark { text: small_talk.while_placing(sheet.placed().size), mood: :haughty }
}
