// Sorts the nodes that have no entry into classes of twins. Twins have the same code, and their
// links lead to the same entries or to twins, so no run of the program could tell them apart.
//
// This is partition refinement. When a class splits, its largest part keeps its number, and only
// the callers of the other parts are looked at again. So a node moves at most log n times.

import ./ledger { Ledger }
import ./nodes { Graph, Pair, combine }

type Class { size: Size, members: List<Size> }  // `members` may still list nodes that have left.

type Partition {
  classes: List<Class>,
  class_of: List<Size>,
  signatures: List<u64>,   // a hash of each node's code and of where its links lead
  is_changed: List<Bool>,  // whether its signature has changed since its class was last split
  changed: List<Size>,
}

// `open` is the nodes that were sorted, and `class_of` means nothing for any other.
pub type Twins { open: List<Size>, class_of: List<Size> }

// Each class is in ascending order.
pub fn Twins.classes(self) -> List<List<Size>> { @open.group_by(node => @class_of[node]).values() }

// Whether two of the nodes that were sorted are in one class.
pub fn Twins.has(self, pair: Pair) -> Bool { @class_of[pair.before] == @class_of[pair.after] }

pub fn find(graph: Graph, ledger: Ledger) -> Twins {
  open = ledger.open_nodes()
  var partition = Partition {
    classes: [Class { size: open.size, members: open }],
    class_of: List.filled(graph.nodes.size, 0),
    signatures: List.filled(graph.nodes.size, u64(0)),
    is_changed: List.filled(graph.nodes.size, false),
    changed: [],
  }

  for node in open {
    partition.add_to_signature(node, graph.nodes[node].code)
    for slot, link in graph.nodes[node].links {
      place = if ledger.entry_of[link.target] is some(entry) { -1 - entry } else { 0 }
      partition.add_to_signature(node, link_hash(slot, place))
    }
  }

  while not partition.changed.is_empty() {
    for part in take partition.parts_to_move() { partition.move(graph, ledger, part) }
  }

  Twins { open, class_of: partition.class_of }
}

// A place is a class's number, or a negative number for an entry.
fn link_hash(slot: Int, place: Int) -> u64 { combine(u64(slot), u64.wrap(place)) }

fn Partition.add_to_signature(edit self, node: Size, amount: u64) {
  @signatures[node] +%= amount
  if not @is_changed[node] { @changed.push(node) }
  @is_changed[node] = true
}

// Splits each class by its members' signatures, and returns all the parts but each one's largest.
fn Partition.parts_to_move(edit self) -> List<List<Size>> {
  var changed = @changed.take(), moving = List<List<Size>>()
  changed.sort_by(node => (@class_of[node], @signatures[node]))
  for run in changed.chunks_by(node => @class_of[node]) {
    number = @class_of[run[0]]
    var parts = run.chunks_by(node => @signatures[node]).map(part => part.list())
    largest = parts.find_max_by(part => part.size) else panic("a run isn't empty")
    unchanged_count = @classes[number].size - run.size
    if unchanged_count < parts[largest].size {
      parts.swap_remove(largest)
      @classes[number].members.retain(node => @class_of[node] == number)
      if unchanged_count > 0 {
        parts.push(@classes[number].members.filter(node => not @is_changed[node]))
      }
    }

    moving.append(parts)
  }

  for node in changed { @is_changed[node] = false }
  moving
}

// Makes a new class of part of one.
fn Partition.move(edit self, graph: Graph, ledger: Ledger, take part: List<Size>) {
  from = @class_of[part[0]]
  to = @classes.size
  @classes[from].size -= part.size
  for node in part {
    @class_of[node] = to
    for caller in graph.callers(node) {
      if ledger.is_open(caller.node) {
        @add_to_signature(caller.node, link_hash(caller.slot, to) -% link_hash(caller.slot, from))
      }
    }
  }

  @classes.push(Class { size: part.size, members: part })
}
