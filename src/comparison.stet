// Matches two builds, and says how two of their nodes compare. That goes by the code itself and
// trusts no hash, so a poor match can make the report longer, but can't pass an edit off as
// unchanged. What it all amounts to is for judgment.stet to say.

import parallel
import ./body { Reference }
import ./build { Build, Item }
import ./fingerprint { ItemSketcher }
import ./ledger { Ledger }
import ./nodes { Graph, Pair }
import ./stages

// `items` is the old build's and then the new one's, and the ledger's nodes are positions in it.
pub type Comparison {
  pub readonly items: List<Item>,
  pub readonly old_count: Size,
  pub readonly roots: Pair,
  pub readonly ledger: Ledger,
}
  // Every function and all the data of both builds have an entry.
  claim @ledger.entry_of.size == @items.size
  claim every place in @ledger.entry_of { place is not none }

pub fn compare(take before: Build, take after: Build) -> Comparison {
  claim result.items == (old before).items + (old after).items
  claim result.old_count == (old before).items.size
  claim result.roots.before == (old before).entry
  claim result.roots.after == result.old_count + (old after).entry

  graph = Graph.new(
    parallel.map(before.items, item => fingerprint.of_item(item)),
    parallel.map(after.items, item => fingerprint.of_item(item)),
    (before.entry, after.entry),
  )
  (old_count, roots) = (graph.old_count, graph.roots)
  var items = take before.items
  items.append(take after.items)
  ledger = stages.match_builds(graph, ItemSketcher { items })
  Comparison { items, old_count, roots, ledger }
}

// The node that one of this node's references leads to.
pub fn Comparison.target(self, node: Size, slot: Size) -> Size {
  @items[node].body.references[slot].symbol + if node < @old_count { 0 } else { @old_count }
}

// The entry of that node.
pub fn Comparison.destination(self, node: Size, slot: Size) -> Size? {
  @ledger.entry_of[@target(node, slot)]
}

// Whether two nodes have the same contents, and refer to the same entries in the same order.
pub fn Comparison.are_alike(self, first: Size, second: Size) -> Bool {
  claim result == @is_copy(first, second)

  one = @items[first]
  other = @items[second]
  one.symbol.kind == other.symbol.kind
    and (one.symbol.kind is :function or one.symbol.bytes == other.symbol.bytes)
    and one.body.has_same_code(other.body)
    and one.body.references.size == other.body.references.size
    and every slot, reference in one.body.references {
      reference.step == other.body.references[slot].step
        and @destination(first, slot) == @destination(second, slot)
    }
}

// Whether the node calls or addresses anything that's ambiguous.
pub fn Comparison.uses_ambiguous(self, node: Size) -> Bool {
  claim result == @leads_to_ambiguity(node)

  any slot in 0..@items[node].body.references.size {
    @destination(node, slot) is some(number) and @ledger.entries[number].members.size > 2
  }
}

pub fn Comparison.starts_alike(self) -> Bool {
  @ledger.entry_of[@roots.before] == @ledger.entry_of[@roots.after]
}

// The terms that the claims use. They call none of the code that they judge, so that one slip can't
// change both.

// A reference counts from the first item of its own build.
pub spec fn Comparison.referent(self, node: Int, reference: Reference) -> Int {
  if node >= @old_count { @old_count + reference.symbol } else { reference.symbol }
}

pub spec fn Comparison.share_entry(self, first: Int, second: Int) -> Bool {
  any entry in @ledger.entries {
    entry.members.any(n => n == first) and entry.members.any(n => n == second)
  }
}

// Whether two nodes have the same normal form or bytes, and each call and address in one leads to
// the same entry as that step's in the other.
pub spec fn Comparison.is_copy(self, first: Int, second: Int) -> Bool {
  one = @items.get(first) else return false
  other = @items.get(second) else return false
  one.symbol.kind == other.symbol.kind
    and (if one.symbol.kind is :data { one.symbol.bytes == other.symbol.bytes })
    and one.body.steps == other.body.steps
    and one.body.blocks == other.body.blocks
    and one.body.references.size == other.body.references.size
    and every slot, mine in one.body.references {
      theirs = other.body.references[slot]
      mine.step == theirs.step and @share_entry(@referent(first, mine), @referent(second, theirs))
    }
}

pub spec fn Comparison.leads_to_ambiguity(self, node: Int) -> Bool {
  @items.get(node) is some(item) and any reference in item.body.references {
    any entry in @ledger.entries {
      entry.members.size > 2 and entry.members.any(n => n == @referent(node, reference))
    }
  }
}
