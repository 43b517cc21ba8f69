// Looks up each line's names and addresses in the two builds.

import ./comparison { Comparison, Verdict }
import ./expectations { Error, Line, Subject }

// A line, in terms of nodes. What a build lacks has none.
pub type Permit = just(Verdict, Size?) | inside(List<Size>)

// The nodes that its area starts from, if it has one.
pub fn Permit.named(self) -> List<Size> {
  match self {
    :just(_, _) => []
    :inside(nodes) => nodes
  }
}

type Side = before | after

// Where to look in one build.
type Directory { side: Side, by_name: Map<Str, List<Size>>, by_address: Map<Int, Size> }

pub fn look_up(found: Comparison, lines: [Line]) -> List<Permit> fails Error {
  (olds, news) = (Directory.new(found, :before), Directory.new(found, :after))
  lines.map(line => match line.form {
    :just(:added, subject) => Permit.just(:added, news.find(subject, line.number))
    :just(verdict, subject) => :just(verdict, olds.find(subject, line.number))
    :inside(names) => :inside(
      names.filter_map(name => olds.find_name(name, line.number))
        + names.filter_map(name => news.find_name(name, line.number))
    )
  })
}

fn Directory.new(found: Comparison, side: Side) -> Directory {
  (start, end) = if side is :before {
    (0, found.old_count)
  } else {
    (found.old_count, found.items.size)
  }

  var directory = Directory { side, by_name: Map(), by_address: Map() }
  for node in start..end {
    symbol = found.items[node].symbol
    directory.by_address[symbol.address] = node
    if not symbol.name.is_empty() { directory.by_name.get_or_insert(symbol.name, []).push(node) }
  }

  directory
}

fn Directory.find(self, subject: Subject, line: Int) -> Size? {
  match subject {
    :name(name) => @find_name(name, line)
    :address(address) => @by_address.get(try address)
  }
}

fn Directory.find_name(self, name: Str, line: Int) -> Size? {
  nodes = try @by_name.get(name)
  [node] = nodes else {
    build = if @side is :before { "old" } else { "new" }
    fail Error { line, message: "{nodes.size} things in the {build} build are named {name}" }
  }

  node
}
