// Pairs the blocks of two versions of a function, with the matcher that pairs functions.

import ./body { Body }
import ./fingerprint { BlockSketcher }
import ./matcher { Evidence }
import ./nodes { Graph }
import ./sites { Sites }

// A block of the old function and its partner in the new one, if it has one, or else a new block.
pub data BlockPair { before: Size?, after: Size? }

// Each block is in one pair. They're in the new function's order, with removed blocks last.
pub fn pair_up(before: Body, after: Body) -> List<BlockPair> {
  if before.has_same_shape(after) {
    return List.filled_by(before.blocks.size, block => BlockPair { before: block, after: block })
  }

  graph = Graph.new(fingerprint.of_blocks(before), fingerprint.of_blocks(after), (0, 0))
  old_count = graph.old_count
  sketcher = BlockSketcher { before, after }
  ledger = matcher.match_up(Evidence { sites: Sites.guessing(graph), sketcher })

  // Ambiguous blocks are paired in order. That only affects how an edit is shown.
  var pairs = List<BlockPair>()
  for entry in ledger.entries {
    split = entry.members.count(node => node < old_count)
    (olds, news) = (entry.members[..split], entry.members[split..])
    for at in 0..max(olds.size, news.size) {
      pairs.push(BlockPair {
        before: olds.get(at),
        after: news.get(at).map(node => node - old_count),
      })
    }
  }

  pairs.sort_by(pair => (pair.after else after.blocks.size, pair.before else 0))
  pairs
}
