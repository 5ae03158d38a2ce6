test "the longest pauses are chosen, and the earlier of equal ones" {
  spares: List<Size> = [20, 10, 40, 20]
  expect choose(spares, 1) == [0, 0, 40, 0]
  expect choose(spares, 2) == [20, 0, 40, 0]
  expect choose(spares, 3) == [20, 0, 40, 20]
  expect choose(spares, each(4, 5, Int.max_value())) == spares
  expect choose([], 1) == []
}

// Small numbers make for many ties.
type Spare = Int where 0 <= it <= 5
type Limit = Int where 1 <= it <= 12

test "a pause is chosen just when fewer than the limit come ahead of it" (
  drawn: List<Spare>,
  limit: Limit,
) {
  spares = drawn.map(spare => Size(spare))
  offers = choose(spares, limit)
  expect offers.size == spares.size
  for index, spare in spares {
    ahead = spares.count(other => other > spare) + spares[..index].count(other => other == spare)
    expect offers[index] == if ahead < limit { spare } else { 0 }
  }
}

test "the longest pauses are counted until they can spare enough" {
  spares: List<Size> = [20, 10, 40, 20]
  expect [1, 40, 41, 80, 81, 90, 91].map(frames => cuts_needed(spares, frames) else -1)
    == [1, 1, 2, 3, 4, 4, -1]
  expect cuts_needed([], 1) is none
}
