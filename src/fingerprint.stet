// Boils a function, a block or some data down to a node for the matcher.

import xxh
import ./body { Body, Step }
import ./build { Item }
import ./flow { Exit }
import ./nodes { Link, Node, combine }
import ./resemblance { Sketch, Sketcher }

// Mixed into every hash of data, to keep it apart from functions.
const data_seed: u64 = 0xda7a

pub fn of_item(item: Item) -> Node {
  symbol = item.symbol
  var node = match symbol.kind {
    :function => of_body(item.body)
    :data => Node {
      is_data: true,
      code: xxh.xxh64(symbol.bytes, data_seed),
      shape: combine(data_seed, u64(symbol.bytes.size)),
    }
  }

  if not symbol.name.is_empty() { node.name = xxh.xxh64(symbol.name, u64(Int(symbol.kind))) }
  node
}

fn of_body(body: Body) -> Node {
  var shape: u64 = 0, constants: u64 = 0, links = List<Link>()
  links.reserve_exact(body.references.size)
  for number, block in body.blocks {
    first_link = links.size
    var stretch: u64 = 0  // a hash of the block's steps since its last link
    for at in block.start..block.end {
      step = body.steps[at]
      shape = combine(shape, shape_bits(step))
      constants = combine(constants, value_bits(step))
      stretch = combine(stretch, token(step))
      if links.size > first_link { links[links.size - 1].lead_out = u32.wrap(stretch) }
      if body.references.get(links.size) is some(reference) and reference.step == at {
        links.push(Link {
          target: reference.symbol,
          block: u32(number),
          lead_in: u32.wrap(stretch),
        })

        stretch = 0
      }
    }

    shape = combine(shape, exit_bits(block.exit))
  }

  Node { code: combine(shape, constants), shape, links }
}

pub fn of_blocks(body: Body) -> List<Node> {
  List.filled_by(body.blocks.size, block => {
    var node = Node { code: 0, shape: 0 }
    for step in body.steps_of(block) {
      node.code = combine(node.code, token(step))
      node.shape = combine(node.shape, shape_bits(step.without_variables()))
    }

    body.blocks[block].exit.each_target(target => {
      node.links.push(Link { target, lead_in: u32(node.links.size) })
    })

    node
  })
}

// Sketches the nodes of two builds. `items` has the old build's, and then the new one's.
pub data ItemSketcher { items: [Item] }

pub ItemSketcher is Sketcher {
  // A function's features are its steps, alone and two in a row. Data's are every four bytes in a
  // row.
  fn sketch_of(self, node: Size) -> Sketch {
    item = @items[node]
    var sketch = Sketch.new()
    for block in 0..item.body.blocks.size { add_features(edit sketch, item.body.steps_of(block)) }

    if item.symbol.kind is :data {
      bytes = item.symbol.bytes
      for at in 0..bytes.size - 3 { sketch.add(combine(data_seed, bytes.load_le32(at))) }
    }

    sketch
  }
}

// Sketches the blocks of two versions of a function, with the old one's numbered first.
pub data BlockSketcher { before: read Body, after: read Body }

pub BlockSketcher is Sketcher {
  fn sketch_of(self, node: Size) -> Sketch {
    count = @before.blocks.size
    steps = if node < count { @before.steps_of(node) } else { @after.steps_of(node - count) }
    var sketch = Sketch.new()
    add_features(edit sketch, steps)
    sketch
  }
}

fn add_features(edit sketch: Sketch, steps: [Step]) {
  for at, step in steps {
    sketch.add(token(step))
    if at > 0 { sketch.add(combine(token(steps[at - 1]), token(step))) }
  }
}

// Stands for a step in any version of its function.
fn token(step: Step) -> u64 {
  shape_bits(step.without_variables()) ^ (value_bits(step) << 32)
}

// Operands are hashed and not packed, since a long function can have any number of variables.
fn shape_bits(step: Step) -> u64 {
  [a, b, c] = step.operands
  u64(Int(step.op))
    +% u64(a) *% 0x9e37_79b9_7f4a_7c15
    +% u64(b) *% 0xbf58_476d_1ce4_e5b9
    +% u64(c) *% 0x94d0_49bb_1331_11eb
}

fn value_bits(step: Step) -> u64 { u32.wrap(step.value) }

fn exit_bits(exit: Exit) -> u64 {
  var bits = u64.max_value()
  exit.each_target(target => bits = combine(bits, target))
  bits
}
