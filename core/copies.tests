import ./sites { site_at }

const reading = site_at(0.0, 0.0, -1.0)
const precise = site_at(0.0, 0.0, -1.0, noise: 0.01)
const other = site_at(1.0, 0.0, 1.5)
const given: List<Site?> = [reading, other, precise, precise, none]

test "of exact copies the first is kept, and one with a larger error comes next" {
  expect without_exact_copies(given).origins == [2, 0, 1]
}

test "of a reading's copies the most precise is picked, and of equal ones the first" {
  expect pick_first(given, :same_reading, _ => 0).origins == [2, 1]
}

test "an earlier turn goes before a smaller error, but doesn't reorder the readings" {
  turns = [1, 0, 2, 2, 0]
  expect pick_first(given, :same_reading, at => turns[at]).origins == [0, 1]
}
