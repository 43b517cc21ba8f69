// Lines up the steps of two paired functions, block by block.

import diff { ItemChange }
import graph { UnionFind }
import ./blocks { BlockPair }
import ./body { Body, Step }
import ./build { Item }
import ./comparison { Comparison }
import ./flow { Exit }
import ./machine { first_private }

pub data AlignedBlock {
  pair: BlockPair,
  changes: List<ItemChange>,  // These hold positions in the functions' steps.
  exits_alike: Bool,          // whether its exits lead to paired blocks
}

pub fn AlignedBlock.is_same(self) -> Bool {
  @exits_alike and @changes.all(change => change is :same(_, _))
}

pub data Alignment { blocks: List<AlignedBlock>, starts_alike: Bool }

// What two steps must share to be lined up. Their variables are checked afterward.
data StepKey { step: Step, destination: Size? }

pub fn align(comparison: Comparison, old_node: Size, new_node: Size) -> Alignment {
  (before, after) = (comparison.items[old_node], comparison.items[new_node])
  (old_keys, new_keys) = (keys_of(comparison, old_node), keys_of(comparison, new_node))
  pairs = blocks.pair_up(before.body, after.body)
  exact = line_up(before, after, pairs, old_keys, new_keys)
  has_same_shape = before.body.has_same_shape(after.body)
  if not has_same_shape and not exact.marks_alike_steps(old_keys, new_keys) { return exact }

  // A step whose constant or callee changed can leave its old self to be lined up with a similar
  // one. So they're lined up without those too, and that wins if it marks fewer. If nothing else
  // changed, it has each step in its own place, and wins a tie.
  var loose = line_up(before, after, pairs, outlines(old_keys), outlines(new_keys))
  for edit block in loose.blocks {
    block.changes = with_edits(block.changes, old_keys, new_keys)
  }

  saved = exact.mark_count() - loose.mark_count()
  if saved > 0 or (saved == 0 and has_same_shape) { loose } else { exact }
}

fn line_up(
  before: Item,
  after: Item,
  pairs: [BlockPair],
  old_keys: [StepKey],
  new_keys: [StepKey],
) -> Alignment {
  var partners = List<Size?>.filled(before.body.blocks.size, none)
  for pair in pairs {
    if pair.before is some(block) { partners[block] = pair.after }
  }

  var aligned = pairs.map(pair => {
    (old_start, old_end, old_exit) = extent(before.body, pair.before)
    (new_start, new_end, new_exit) = extent(after.body, pair.after)
    changes = diff.items(old_keys[old_start..old_end], new_keys[new_start..new_end])
    AlignedBlock {
      pair,
      changes: changes.map(change => shifted(change, old_start, new_start)),
      exits_alike: are_exits_alike(old_exit, new_exit, partners),
    }
  })

  check_variables(edit aligned, before, after)
  Alignment { blocks: aligned, starts_alike: partners[0] == 0 }
}

fn Alignment.mark_count(self) -> Int {
  @blocks.sum(block => block.changes.count(change => change is not :same(_, _)))
}

// Whether it removes a step and adds one like it. If not, there's no way to mark fewer.
fn Alignment.marks_alike_steps(self, old_keys: [StepKey], new_keys: [StepKey]) -> Bool {
  var removed = Set<StepKey>(), added = Set<StepKey>()
  for block in @blocks {
    for change in block.changes {
      match change {
        :removed(step) => removed.add(old_keys[step])
        :added(step) => added.add(new_keys[step])
        :same(_, _) => {}
      }
    }
  }

  removed.has_any(added)
}

fn outlines(keys: [StepKey]) -> List<StepKey> {
  keys.map(key => StepKey { step: Step { ..key.step, value: 0 }, destination: none })
}

// Marks the steps that are lined up though their keys differ. Each run has its removed steps first.
fn with_edits(changes: [ItemChange], old_keys: [StepKey], new_keys: [StepKey]) -> List<ItemChange> {
  var marked = List<ItemChange>(), added = List<ItemChange>()
  for change in changes {
    match change {
      :same(i, j) if old_keys[i] == new_keys[j] => {
        marked.append(added.take())
        marked.push(change)
      }
      :same(i, j) => {
        marked.push(:removed(i))
        added.push(:added(j))
      }
      :removed(_) => marked.push(change)
      :added(_) => added.push(change)
    }
  }

  marked + added
}

fn keys_of(comparison: Comparison, node: Size) -> List<StepKey> {
  body = comparison.items[node].body
  var keys = body.steps.map(step => StepKey { step: step.without_variables(), destination: none })
  for slot, reference in body.references {
    keys[reference.step].destination = comparison.destination(node, slot)
  }

  keys
}

fn extent(body: Body, block: Size?) -> (Size, Size, Exit?) {
  found = body.blocks[block else return (0, 0, none)]
  (found.start, found.end, found.exit)
}

fn shifted(change: ItemChange, old_start: Size, new_start: Size) -> ItemChange {
  match change {
    :same(before, after) => :same(old_start + before, new_start + after)
    :removed(before) => :removed(old_start + before)
    :added(after) => :added(new_start + after)
  }
}

fn are_exits_alike(before: Exit?, after: Exit?, partners: [Size?]) -> Bool {
  match (before else return false, after else return false) {
    (:stops, :stops) => true
    (:goes(a), :goes(b)) => partners[a] == Int(b)
    (:forks(a, c), :forks(b, d)) => partners[a] == Int(b) and partners[c] == Int(d)
    else => false
  }
}

// Steps that are lined up pair their variables. One that contradicts an earlier pairing has been
// edited, as when a subtraction's operands are swapped.
fn check_variables(edit aligned: List<AlignedBlock>, before: Item, after: Item) {
  var old_sets = UnionFind.new(), new_sets = UnionFind.new()
  for block in aligned {
    for change in block.changes {
      match change {
        :removed(step) => join_update(edit old_sets, before, step)
        :added(step) => join_update(edit new_sets, after, step)
        :same(_, _) => {}
      }
    }
  }

  var pairing = Pairing { olds: first_labels(before.body), news: first_labels(after.body) }
  for edit block in aligned {
    var checked = List<ItemChange>()
    for change in block.changes {
      if change is :same(i, j) and before.body.can_run(i) and after.body.can_run(j) {
        var agrees = true
        (was, now) = (before.body.steps[i], after.body.steps[j])
        for k, operand in was.operands {
          if operand < first_private { continue }
          beside = was.op.counterpart(k)
          olds = (old_sets.find(operand), old_sets.find(was.operands[beside]))
          news = (new_sets.find(now.operands[k]), new_sets.find(now.operands[beside]))
          if not pairing.add(olds, news) { agrees = false }
        }

        if not agrees {
          checked.extend([:removed(i), :added(j)])
          continue
        }
      }

      checked.push(change)
    }

    block.changes = checked
  }
}

// An old variable can stand for a new one if they have the same label. Usually one of each has it.
// Two of each do if they've only been met together, as operands that commute.
type Pairing { olds: List<Size>, news: List<Size>, last_label: Size = first_private }

// A shared register is its own label, and the variables that haven't been met all have the next.
fn first_labels(body: Body) -> List<Size> {
  var highest: u32 = 0
  for step in body.steps {
    for operand in step.operands { highest = max(highest, operand) }
  }

  List.filled_by(highest + 1, operand => min(operand, first_private))
}

// Pairs two old operands with two new ones, in either order, or returns false if it can't. An
// operand that doesn't commute is given twice.
fn Pairing.add(edit self, olds: (Size, Size), news: (Size, Size)) -> Bool {
  (a, b) = olds
  (c, d) = if @olds[a] == @news[news.0] { news } else { (news.1, news.0) }
  if (a == b) != (c == d) or @olds[a] != @news[c] or @olds[b] != @news[d] { return false }
  are_distinct = @olds[a] != @olds[b]
  @last_label += 1
  @olds[a] = @last_label
  @news[c] = @last_label
  if are_distinct { @last_label += 1 }
  @olds[b] = @last_label
  @news[d] = @last_label
  true
}

// An inserted step such as `addi r8, r8, 1` starts a new variable. Joining it to the one before
// keeps the steps after it from looking edited too.
fn join_update(edit sets: UnionFind, item: Item, step: Size) {
  if not item.body.can_run(step) { return }
  instruction = item.instruction(step)
  operands = item.body.operands_as_written(step)
  for k in 1..instruction.op.registers {
    if instruction.op.writes and instruction.registers[k] == instruction.registers[0] {
      _ = sets.union(operands[0], operands[k])
    }
  }
}
