// Puts code that never runs in an order that doesn't depend on its layout. It has no entry to
// search from, so it's sorted by shape. Steps of one shape are then sorted by where they are in
// their piece of code, so that their constants can't trade places unnoticed.

import graph { Graph }
import ./body { Step }
import ./nodes { combine }

// A piece is a set of steps that are joined by edges. It's known by hashes of its steps.
pub data Rank { shape: Int, piece_shape: u64, piece_constants: u64, place: Place, constant: i32 }

Rank is Ordered

// A step's distance from the start of its piece, and a hash of the shortest ways there.
pub data Place { distance: Int, path: u64 }

Place is Ordered

// The steps have no variables, and `edges` says which of them leads to which.
pub fn ranks(steps: [Step], edges: Graph) -> List<Rank> {
  shapes = steps.map(step => shape_of(step))
  places = find_places(shapes, edges)
  pieces = edges.connected_components()
  var hashes = List.filled(pieces.count, (u64(0), u64(0)))
  for at, place in places {
    edit piece = hashes[pieces.labels[at]]
    piece.0 +%= place.path
    piece.1 +%= combine(place.path, u32.wrap(steps[at].value))
  }

  List.filled_by(steps.size, at => {
    (piece_shape, piece_constants) = hashes[pieces.labels[at]]
    Rank {
      shape: shapes[at],
      piece_shape,
      piece_constants,
      place: places[at],
      constant: steps[at].value,
    }
  })
}

// Without variables, each operand is below 16.
fn shape_of(step: Step) -> Int {
  [a, b, c] = step.operands
  ((Int(step.op) * 16 + a) * 16 + b) * 16 + c
}

// Searches from all the starts at once, a whole distance at a time, so that no order has a say.
fn find_places(shapes: [Int], edges: Graph) -> List<Place> {
  var places = List<Place?>.filled(shapes.size, none), distance = 0
  var arrivals = Map.of(starts(shapes, edges), at => (at, u64(0)))
  while not arrivals.is_empty() {
    paths = arrivals.map((at, arrival) => (at, combine(arrival, u64(shapes[at]))))
    for (at, path) in paths { places[at] = Place { distance, path } }
    arrivals = Map()
    for (at, path) in paths {
      for arm, next in edges.successors(at) {
        if places[next] is none { arrivals.get_or_insert(next, 0) +%= combine(path, u64(arm)) }
      }
    }

    distance += 1
  }

  places.map(place => place else panic("some start leads to each step"))
}

// The steps that nothing leads to. A loop that nothing leads into starts at its rarest shape.
fn starts(shapes: [Int], edges: Graph) -> List<u32> {
  loops = edges.strongly_connected_components()
  var is_entered = List.filled(loops.count, false), found = List<u32>()
  for at, label in loops.labels {
    for next in edges.successors(at) {
      if loops.labels[next] != label { is_entered[loops.labels[next]] = true }
    }
  }

  for label in 0..loops.count {
    if is_entered[label] { continue }
    groups = loops.members(label).group_by(at => shapes[at]).values()
    found.extend(groups.min_by(group => (group.size, shapes[group[0]])) else panic("it has a step"))
  }

  found
}
