// Shows what differs inside a pair, with each side in its own build's addresses and registers.

import codec
import diff { ItemChange }
import ./alignment { AlignedBlock }
import ./build { Item, address_text }
import ./comparison { Comparison }
import ./machine { instruction_size }

const context_steps = 2
const max_bytes_shown = 16

// Blocks that are the same are left out, unless `lists_all` is set.
pub fn of_pair(comparison: Comparison, old_node: Size, new_node: Size, lists_all: Bool) -> Text {
  (before, after) = (comparison.items[old_node], comparison.items[new_node])
  if before.symbol.kind is :data or after.symbol.kind is :data {
    return of_bytes(before.symbol.bytes, after.symbol.bytes)
  }

  aligned = alignment.align(comparison, old_node, new_node)
  var text = ""
  if not aligned.starts_alike {
    text.add("  now starts in another block, at {block_address(after, 0)}\n")
  }

  for block in aligned.blocks {
    if block.is_same() and not lists_all { continue }
    text.add(heading(block, before, after))
    add_steps(edit text, block.changes, comparison, old_node, new_node)
    if not block.exits_alike {
      if block.pair.before is some(number) { text.add(exit_line("-", before, number)) }
      if block.pair.after is some(number) { text.add(exit_line("+", after, number)) }
    }
  }

  text
}

fn heading(block: AlignedBlock, before: Item, after: Item) -> Text {
  match (block.pair.before, block.pair.after) {
    (some(a), some(b)) => {
      verdict = if block.is_same() { "unchanged" } else { "edited" }
      "  {verdict} block {block_address(before, a)} -> {block_address(after, b)}\n"
    }
    (some(a), none) => "  removed block {block_address(before, a)}\n"
    (none, some(b)) => "  added block {block_address(after, b)}\n"
    (none, none) => panic("a pair has at least one block")
  }
}

fn add_steps(
  edit text: Text,
  changes: [ItemChange],
  comparison: Comparison,
  old_node: Size,
  new_node: Size,
) {
  for at, change in changes {
    nearby = changes[max(at - context_steps, 0)..min(at + context_steps + 1, changes.size)]
    if nearby.all(other => other is :same(_, _)) { continue }
    text.add(match change {
      :same(_, step) => step_line(" ", comparison, new_node, step)
      :removed(step) => step_line("-", comparison, old_node, step)
      :added(step) => step_line("+", comparison, new_node, step)
    })
  }
}

fn step_line(mark: Str, comparison: Comparison, node: Size, step: Size) -> Text {
  item = comparison.items[node]
  instruction = item.instruction(step)
  address = step_address(item, step)
  var operands = instruction.registers[..instruction.op.registers].map(register => "r{register}")
  match instruction.op.value {
    :unused => {}
    :constant => operands.push("{instruction.value}")
    :jump_distance => operands.push(address_text(address + instruction.value * instruction_size))
    :call_distance =>
      operands.push(target_text(comparison, node, step, address + instruction.value))
    :address => operands.push(target_text(comparison, node, step, instruction.value))
  }

  assembly = "{instruction.op.mnemonic} {operands.join(", ")}"
  "    {mark} {address_text(address)}  {assembly.trim_end()}\n"
}

// Adds the name of what's at the address, if it has one.
fn target_text(comparison: Comparison, node: Size, step: Size, address: Int) -> Text {
  body = comparison.items[node].body
  slot = body.references.partition_point(reference => reference.step < step)
  if not body.can_run(step) { return address_text(address) }
  symbol = comparison.items[comparison.target(node, slot)].symbol
  offset = if address == symbol.address { "" } else { "+{address - symbol.address}" }
  address_text(address) + if symbol.name.is_empty() { "" } else { " <{symbol.name}{offset}>" }
}

fn exit_line(mark: Str, item: Item, block: Size) -> Text {
  match item.body.blocks[block].exit {
    :stops => ""
    :goes(next) => "    {mark} goes to {block_address(item, next)}\n"
    :forks(then, otherwise) => {
      branch = item.body.steps[item.body.blocks[block].end - 1]
      condition = if branch.op is :beq { "equal" } else { "less" }
      (first, second) = (block_address(item, then), block_address(item, otherwise))
      "    {mark} goes to {first} if {condition}, or else {second}\n"
    }
  }
}

fn step_address(item: Item, step: Size) -> Int {
  item.symbol.address + Int(item.body.origins[step]) * instruction_size
}

fn block_address(item: Item, block: Size) -> Text {
  start = item.body.blocks[block].start
  if item.body.can_run(start) { address_text(step_address(item, start)) } else { "(never runs)" }
}

// Shows the part between the first and the last difference.
fn of_bytes(before: [u8], after: [u8]) -> Text {
  start = before.common_prefix(after).size
  kept = before[start..].common_suffix(after[start..]).size
  bytes_line("-", before[start..before.size - kept], start)
    + bytes_line("+", after[start..after.size - kept], start)
}

fn bytes_line(mark: Str, bytes: [u8], offset: Size) -> Text {
  if bytes.is_empty() { return "" }
  shown = codec.hex(bytes.first_items(max_bytes_shown))
  more = if bytes.size > max_bytes_shown { "..." } else { "" }
  "    {mark} {bytes.size.with_noun("byte", "bytes")} at offset {offset}: {shown}{more}\n"
}
