import ./helpers { at, names, print_at }

test "a sole turns clockwise about its pivot, and is never mirrored" {
  expect names(print_at(:wizard, "C3", :door).squares()) == "C2 D2 C3 C4"
  expect names(print_at(:wizard, "C3", :right).squares()) == "B3 C3 D3 D4"
  expect names(print_at(:wizard, "C3", :street).squares()) == "C2 C3 B4 C4"
  expect names(print_at(:wizard, "C3", :left).squares()) == "B2 B3 C3 D3"
}

test "a stiletto doesn't touch the square under its arch" {
  expect names(print_at(:aunt, "A2", :door).squares()) == "A1 A2 A4"
}

test "the squares of a print tell whose it is and which way it faced" {
  every_print = Visitor.all.flat_map(visitor => all_prints(visitor))
  expect every_print.size == 56 + 68 + 76 * 4
  expect Set.of(every_print.map(print => print.squares())).size == every_print.size
}

test "each visitor's prints cover as many squares as their sole has" {
  for index, size in [7, 3, 5, 4, 5, 4] {
    expect all_prints(Visitor.all[index]).all(print => print.squares().size == size)
  }
}

test "a print that would hang over the edge is moved in" {
  expect print_near(:postie, at("G5"), :door) == print_at(:postie, "F3", :door)
  expect print_near(:goose, at("A1"), :street) == print_at(:goose, "B2", :street)
}

test "a print that fits stays where it's put" (visitor: Visitor, target: Square, facing: Facing) {
  expect (print_near(visitor, target, facing).pivot == target) == fits(visitor, target, facing)
}

test "a print turns about the square that's tapped" {
  expect names(print_at(:wizard, "D2", :door).turned_about(at("D3")).squares()) == "D3 E3 F3 F4"
  expect names(print_at(:aunt, "A2", :door).turned_about(at("A1")).squares()) == "A1 C1 D1"
}
