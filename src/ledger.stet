// The record of what was matched with what. The things being matched are called nodes, and are
// numbered from 0, with the old build's first. Each ends up in one entry, whatever the matcher
// does.

import ./nodes { Pair }

// The evidence for an entry, strongest first. A site is the place in a paired caller that calls it.
//
// Two kinds come from counting the sites of an earlier match, and the report words them alike. With
// `agreement`, the sites all point one way, against a partner that only looks right. With
// `majority`, they point several ways, and this pair has the most. A recount of disputes can undo a
// majority, but leaves an agreement alone.
pub table Basis     | description: Str {
  name              | "its name"
  fingerprint       | "its fingerprint"
  agreement         | "most of its call sites"
  majority          | "most of its call sites"
  site_and_code     | "its code and where it's used"
  site_and_shape    | "its shape and where it's used"
  callees_and_code  | "its code and what it uses"
  caller_and_code   | "its code and what uses it"
  code              | "its code, by elimination"
  callees_and_shape | "its shape and what it uses"
  caller_and_shape  | "its shape and what uses it"
  shape             | "its shape"
  twins             | "its code and all that it leads to"
  resemblance       | "resemblance"
  site              | "where it's used"
  sole_caller       | "what it alone uses"
  conflict          | "evidence that points more than one way"
  nothing           | "nothing"
}

// `members` is in ascending order.
pub data Entry { members: List<Size>, basis: Basis }

// An entry of two nodes always has one from each side.
pub fn Entry.pair(self) -> Pair? {
  [before, after] = @members else return none
  Pair { before, after }
}

pub type Ledger { pub readonly entry_of: List<Size?>, pub readonly entries: List<Entry> }
  // An entry lists a node only if it's that node's entry, so no node has two partners.
  claim every number, entry in @entries {
    every member in entry.members { member < @entry_of.size and @entry_of[member] == number }
  }

  // A node's entry lists it.
  claim every node, place in @entry_of {
    if place is some(number) {
      number < @entries.size and @entries[number].members.has(node)
    }
  }

  // No entry lists a node twice.
  claim every entry in @entries { is_ascending(entry.members) }

fn is_ascending(nodes: [Size]) -> Bool {
  every i in 1..nodes.size { nodes[i - 1] < nodes[i] }
}

pub fn Ledger.new(node_count: Size) -> Ledger {
  claim result.entry_of.size == node_count

  Ledger { entry_of: List.filled(node_count, none), entries: [] }
}

// Whether the node is still without an entry.
pub fn Ledger.is_open(self, node: Size) -> Bool { @entry_of[node] is none }

// Whether one entry has just these nodes.
pub fn Ledger.lists(self, members: [Size]) -> Bool {
  @entry_of[members[0]] is some(number) and @entries[number].members == members
}

pub fn Ledger.are_open(self, pair: Pair) -> Bool { @is_open(pair.before) and @is_open(pair.after) }

pub fn Ledger.has_pair(self, pair: Pair) -> Bool { @lists(pair.members()) }

// The pairs in the order that they were made, from the entry `first` on.
pub fn Ledger.pairs(self, first: Size = 0) -> List<Pair> {
  @entries[first..].filter_map(entry => entry.pair())
}

pub fn Ledger.open_nodes(self) -> List<Size> {
  var nodes = List<Size>()
  for node, place in @entry_of {
    if place is none { nodes.push(node) }
  }

  nodes
}

pub fn Ledger.record(edit self, take members: List<Size>, basis: Basis) {
  require is_ascending(members)
  require members.all(member => member < @entry_of.size and @entry_of[member] is none)

  claim @entry_of.size == old @entry_of.size
  claim every node, place in @entry_of {
    place == if (old members).has(node) { old @entries.size } else { (old @entry_of)[node] }
  }

  for member in members { @entry_of[member] = @entries.size }
  @entries.push(Entry { members, basis })
}

// A ledger with just these entries, in which every other node is open.
pub fn Ledger.filter(self, is_kept: fn(Entry) -> Bool) -> Ledger {
  claim result.entry_of.size == @entry_of.size

  var kept = Ledger.new(@entry_of.size)
  for entry in @entries {
    if is_kept(entry) { kept.record(entry.members, entry.basis) }
  }

  kept
}

// Gives each node that's left an entry of its own.
pub fn Ledger.close(edit self) {
  claim @entry_of.size == old @entry_of.size
  claim every place in @entry_of { place is not none }

  for node in 0..@entry_of.size {
    if @is_open(node) { @record([node], :nothing) }
  }
}

// In a closed ledger, each node is listed in just one place.
pub proof fn each_is_listed_once(ledger: Ledger, node: Size) {
  require node < ledger.entry_of.size, not ledger.is_open(node)

  claim any entry in ledger.entries { entry.members.has(node) }
  claim every i, first in ledger.entries {
    every j, second in ledger.entries {
      if first.members.has(node) and second.members.has(node) { i == j }
    }
  }
}
