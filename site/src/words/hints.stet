// What the mat says when it gives a hint. rules/hints.stet finds the hint.
import ../rules/hints { Hint }
import ../rules/mat { name_of }

pub fn in_words(hint: Hint) -> Text {
  if hint is :false_mark(mark) {
    return "Since you ask, the {mark.visitor.title}’s {mark.kind.title} on {name_of(mark.square)} is wrong."
  }

  :lead(lead) = hint else return "Since you ask, that is not how the {hint.visitor().title} stood."
  opening = match lead.wits {
    :one_by_one => "Must I do everything? The"
    :pencil => "Pencil in where the others can reach. Then the"
    :order => "Pencil in the others, and mind who is under whom. Then the"
  }

  "{opening} gold squares leave the {lead.visitor.title} only one way to stand."
}
