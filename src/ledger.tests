fn build(stage: Str, photos: [Photo], memory: Size = 1) -> Job {
  Job { stage, work: :build(Set.of(photos)), memory }
}

fn join(left: Id, right: Id, bridge: [Photo]) -> Job {
  Job { stage: "I", work: :join(Join { left, right, bridge: Set.of(bridge) }), memory: 1 }
}

// Pieces 1 and 2 have placed photographs 1 and 2. Both were given 3, but only piece 2 placed it.
fn two_pieces() -> Ledger {
  rules = Rules { min_shared: 2, memory_limit: 10, max_jobs: 3 }
  var ledger = Ledger.new(rules, ["I", "I", "I", "I", "I", "II"])
  expect ledger.start(build("I", [0, 1, 2, 3])) == 1 and ledger.start(build("I", [1, 2, 3, 4])) == 2
  expect ledger.complete(1, Set.of([0, 1, 2])) is none
  expect ledger.complete(2, Set.of([1, 2, 3, 4])) is none
  ledger
}

test "a join replaces its two pieces" {
  var ledger = two_pieces()
  expect ledger.start(join(1, 2, [1, 2])) == 3
  expect ledger.start(join(2, 1, [1, 2])) is none
  expect ledger.complete(3, Set.of([0, 1, 2, 3, 4])) is none
  expect ledger.pieces.keys() == [3]
}

test "a join needs enough photographs that two pieces have both placed" {
  var ledger = two_pieces()
  expect ledger.start(each(join(1, 2, [1]), join(1, 2, [2, 3]), join(1, 1, [1, 2]))) is none
}

test "a flawed join leaves both pieces, and they can be tried again" {
  var ledger = two_pieces()
  expect ledger.start(join(1, 2, [1, 2])) == 3
  expect ledger.complete(3, Set.of([1, 2, 3, 4])) == :lost_photos
  expect ledger.start(join(1, 2, [1, 2])) == 4
  expect ledger.complete(4, Set.of([0, 1, 2, 3, 4, 5])) == :foreign_photo
  expect ledger.pieces == two_pieces().pieces
}

test "a build keeps to its stage and its group, and places at least two" {
  var ledger = two_pieces()
  expect ledger.start(build("I", [4, 5])) is none
  expect ledger.start(build("I", [3, 4])) == 3 and ledger.start(build("I", [3, 4])) == 4
  expect ledger.complete(3, Set.of([2, 3, 4])) == :foreign_photo
  expect ledger.complete(4, Set.of([3])) == :too_few_placed
}

test "photographs with no stage aren't built, even with each other" {
  var ledger = Ledger.new(Rules { min_shared: 2, memory_limit: 10, max_jobs: 3 }, ["", ""])
  expect ledger.start(build("", [0, 1])) is none
}

test "jobs can use all of the memory, and no more" {
  var ledger = two_pieces()
  expect ledger.start(build("I", [0, 1], 6)) == 3 and ledger.start(build("I", [0, 1], 5)) is none
  expect ledger.start(build("I", [0, 1], 4)) == 4
  ledger.abandon(3)
  expect ledger.start(build("I", [0, 1], 6)) == 5
}
