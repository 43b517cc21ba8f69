import random

// Nodes 0 to 2 are old, and 3 to 5 are new.
fn decided(pairs: [(Size, Size, Int)]) -> List<(List<Size>, Bool)> {
  var ledger = Ledger.new(6)
  decide(
    edit ledger,
    pairs.map(((before, after, score)) => Proposal { pair: Pair { before, after }, score }),
    :code,
  )
  ledger.entries.map(entry => (entry.members, entry.basis is :conflict)).sorted()
}

test "the better proposal wins, and the loser's other node is still free" {
  expect decided([(0, 3, 1), (1, 3, 2), (0, 4, 1)]) == [([0, 4], false), ([1, 3], false)]
}

test "a tie is ambiguous, and a weaker proposal doesn't break it" {
  expect decided([(0, 3, 2), (0, 4, 2), (1, 4, 1), (2, 5, 2)])
    == [([0, 3, 4], true), ([2, 5], false)]
}

type Score = Int where 0 <= it <= 2

test "the order of the proposals doesn't matter" (scores: [Score; 9], seed: u32) {
  var pairs = List<(Size, Size, Int)>()
  for at, score in scores {
    if score > 0 { pairs.push((at / 3, 3 + at % 3, score)) }
  }

  expected = decided(pairs)
  var rng = random.new(seed)
  rng.shuffle(edit pairs)
  expect decided(pairs) == expected
}
