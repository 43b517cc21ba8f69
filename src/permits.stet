// Looks up each line's names and addresses in the two builds.

import ./comparison { Comparison }
import ./expectations { Error, Form, Line, Meant, Subject }

// A line, in terms of nodes. What a build lacks has none.
pub type Permit = just(Meant, Size?) | inside(List<Size>)

// The nodes that its area starts from, if it has one.
pub fn Permit.named(self) -> List<Size> {
  match self {
    :just(_, _) => []
    :inside(nodes) => nodes
  }
}

type Side = before | after

// Where to look in one build.
type Directory { side: Side, by_name: Map<Str, List<Size>>, by_address: Map<Int, Size> }

pub fn look_up(found: Comparison, lines: [Line]) -> List<Permit> fails Error {
  claim if succeeds {
    result.size == lines.size and every at, line in lines { means(found, line.form, result[at]) }
  }

  (olds, news) = (Directory.new(found, :before), Directory.new(found, :after))
  lines.map(line => permit_for(found, olds, news, line))
}

fn permit_for(found: Comparison, olds: Directory, news: Directory, line: Line) -> Permit {
  proved require olds.side is :before and olds.is_for(found)
  proved require news.side is :after and news.is_for(found)

  claim if succeeds { means(found, line.form, result) }

  match line.form {
    :just(:added, subject) => :just(:added, news.find(subject, line.number))
    :just(verdict, subject) => :just(verdict, olds.find(subject, line.number))
    :inside(names) => {
      var nodes = List<Size>()
      for at, name in names {
        invariant every node in 0..found.items.size {
          nodes.has(node) == names[..at].any(each => is_named(found, node, each))
        }

        if olds.find_name(name, line.number) is some(node) { nodes.push(node) }
        if news.find_name(name, line.number) is some(node) { nodes.push(node) }
      }

      :inside(nodes)
    }
  }
}

fn Directory.new(found: Comparison, side: Side) -> Directory {
  claim result.side == side and result.is_for(found)

  (start, end) = if side is :before {
    (0, found.old_count)
  } else {
    (found.old_count, found.items.size)
  }

  var directory = Directory { side, by_name: Map(), by_address: Map() }
  for node in start..end {
    invariant directory.side == side and directory.lists(found, start, node)

    symbol = found.items[node].symbol
    directory.by_address[symbol.address] = node
    if not symbol.name.is_empty() { directory.by_name.get_or_insert(symbol.name, []).push(node) }
  }

  directory
}

fn Directory.find(self, subject: Subject, line: Int) -> Size? {
  match subject {
    :name(name) => @find_name(name, line)
    :address(address) => @by_address.get(try address)
  }
}

fn Directory.find_name(self, name: Str, line: Int) -> Size? {
  nodes = try @by_name.get(name)
  [node] = nodes else {
    build = if @side is :before { "old" } else { "new" }
    fail Error { line, message: "{nodes.size} things in the {build} build are named {name}" }
  }

  node
}

// The terms that the claims use.

spec fn is_on(found: Comparison, side: Side, node: Int) -> Bool {
  0 <= node < found.items.size and (node < found.old_count) == (side is :before)
}

spec fn is_named(found: Comparison, node: Int, name: Str) -> Bool {
  found.items.get(node) is some(item) and name.size > 0 and item.symbol.name == name
}

spec fn stands_for(found: Comparison, side: Side, subject: Subject, node: Int) -> Bool {
  is_on(found, side, node) and match subject {
    :name(name) => is_named(found, node, name)
    :address(address) => address is some(start) and found.items[node].symbol.address == start
  }
}

// Whether the permit has the line's verdict, and just the nodes that the line's words stand for.
spec fn means(found: Comparison, form: Form, permit: Permit) -> Bool {
  match (form, permit) {
    (:just(meant, subject), :just(verdict, place)) => {
      side: Side = if meant is :added { :after } else { :before }
      verdict == meant
        and if place is some(node) {
          stands_for(found, side, subject, node)
        } else {
          every node in 0..found.items.size { not stands_for(found, side, subject, node) }
        }
    }
    (:inside(names), :inside(nodes)) => every node in 0..found.items.size {
      nodes.has(node) == names.any(name => is_named(found, node, name))
    }
    else => false
  }
}

spec fn Directory.is_for(self, found: Comparison) -> Bool {
  if @side is :before {
    @lists(found, 0, found.old_count)
  } else {
    @lists(found, found.old_count, found.items.size)
  }
}

// Whether it lists just the nodes from `start` up to `end`.
spec fn Directory.lists(self, found: Comparison, start: Int, end: Int) -> Bool {
  (start >= end or (0 <= start and end <= found.items.size))
    and (every address, node in @by_address {
      start <= node < end and found.items[node].symbol.address == address
    })
    and (every name, nodes in @by_name {
      every node in nodes { start <= node < end and is_named(found, node, name) }
    })
    and every node in start..end {
      symbol = found.items[node].symbol
      @by_address.has(symbol.address)
        and (symbol.name.size == 0
          or (@by_name.get(symbol.name) is some(nodes) and nodes.has(node)))
    }
}
