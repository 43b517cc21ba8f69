import random
import ./nodes { Link, Node }

// Starts with every pair that has the same code, and strikes pairs out until none can be.
fn plain_classes(all: [Node], ledger: Ledger) -> List<List<Size>> {
  var are_twins = all.map(a => all.map(b => a.code == b.code and a.links.size == b.links.size))
  for _ in 0..all.size {
    for a in 0..all.size {
      for b in 0..all.size {
        if ledger.entry_of[a] != ledger.entry_of[b] { are_twins[a][b] = false }
        if not ledger.is_open(a) or not are_twins[a][b] { continue }
        for slot, link in all[a].links {
          (x, y) = (link.target, all[b].links[slot].target)
          alike = if ledger.is_open(x) {
            are_twins[x][y]
          } else {
            ledger.entry_of[x] == ledger.entry_of[y]
          }

          if not alike { are_twins[a][b] = false }
        }
      }
    }
  }

  open = ledger.open_nodes()
  Set.of(open.map(a => open.filter(b => are_twins[a][b]))).keys()
}

test "the classes are those of a plain version" (seed: u32) {
  var rng = random.new(seed)
  size = rng.between(2, 14)
  all = List.filled_by(size, _ => {
    code = u64(Int(rng.chance(0.2)))
    links = List.filled_by(1 + Int(rng.chance(0.1)), _ => {
      Link { target: u32(rng.below(size)), lead_in: 0 }
    })

    Node { code, shape: 0, links }
  })

  var ledger = Ledger.new(size)
  if rng.chance(0.5) { ledger.record([0, 1], :name) }
  expect find(Graph.new(all, [], (0, 0)), ledger).classes() == plain_classes(all, ledger)
}
