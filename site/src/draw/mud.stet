// The color of each visitor's mud.
import ../rules/visitors { Visitor }

pub table color_of(visitor: Visitor) -> Literal {
  :postie => "#c9552b"
  :aunt   => "#d9569b"
  :yeti   => "#2f94c9"
  :goose  => "#4d9436"
  :horse  => "#6b4a33"
  :wizard => "#7450bd"
}
