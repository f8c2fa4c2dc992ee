fn about(names: [Str]) -> Text? { notice(:cases(names.map(name => Case.parse(name)))) }

test "up to three lost cases are named, and more are counted" {
  expect about([]) is none
  expect about(["shower-12", "?"])
    == "Your progress in Shower 12 and an unknown case couldn’t be read, so they start afresh."
  expect about(["drizzle-2", "shower-12", "downpour-999"])
    == "Your progress in Drizzle 2, Shower 12 and Downpour 999 couldn’t be read, so they start afresh."
  expect about(["drizzle-1", "drizzle-2", "drizzle-3", "drizzle-4"])
    == "Your progress in 4 cases couldn’t be read, so they start afresh."
}
