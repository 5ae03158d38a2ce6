import random

// What's cut from each pause, when one ends every five seconds.
fn allotted(spares: [Int], excess: Int) -> List<Int> {
  var pacer = Pacer(25, spares.size * 125), cuts = List<Int>()
  for spare in spares {
    for _ in 0..125 { pacer.count_frame() }
    cuts.push(pacer.allot(spare, excess - cuts.sum()))
  }

  cuts
}

test "a pause with three times the spare time gives three times as much" {
  cuts = allotted(List.filled_by(200, index => if index % 2 == 0 { 15 } else { 45 }), 2000)
  for index in 20..160 by 2 {
    expect cuts[index] > 0
    expect (cuts[index + 1] - 3 * cuts[index]).abs() <= 3  // Each is rounded up to a frame.
  }
}

test "the cuts are spread through the service" {
  cuts = allotted(List.filled(400, 20), 2000)
  expect cuts.sum() == 2000
  expect 1000 <= cuts[..200].sum() <= 1400
}

test "later pauses give a larger part when the preacher speeds up" {
  cuts = allotted(List.filled(200, 30) + List.filled(200, 10), 4000)
  expect cuts.sum() == 4000
  expect cuts[320] * 3 > cuts[100]
}

test "a long gap at the start isn't expected again" {
  expect allotted(List.filled(1, 1500) + List.filled(100, 5), 1200).sum() == 1200
}

test "random pauses meet a slot that needs three quarters of their spare time" {
  var rng = random.new(each(0..20))
  spares = List.filled_by(400, _ => rng.below(8) * rng.below(8))
  excess = spares.sum() * 3 / 4
  expect allotted(spares, excess).sum() == excess
}

test "the last few seconds aren't counted on for a pause" {
  expect allotted([36, 0], 25) == [25, 0]
}
