// Matches two builds in stages. One match acts on the first clue that it finds, so some of its
// mistakes only show once it's finished. Each stage after the first looks for one kind of mistake,
// and does nothing more if it finds none.

import ./ledger { Ledger }
import ./majority
import ./matcher { Evidence, match_up }
import ./nodes { Graph }
import ./resemblance { Sketcher }
import ./sites { Sites }
import ./spares
import ./tallies { Tally }

// A recount can pair other callers, whose sites then vote in the next. Each one does all of the
// matching again, so their number is limited.
const max_recounts = 4

// Overruling one pair can leave two other nodes alone with their shape, and those may have to be
// overruled in turn.
const max_overrulings = 8

pub fn match_builds<S: Sketcher + Copy>(graph: Graph, sketcher: S) -> Ledger {
  claim result.entry_of.size == graph.nodes.size
  claim every place in result.entry_of { place is not none }

  // 1. Where calls were added, dropped or moved, a callee's code may not say which call is which.
  // A wrong guess would spread, so the first match leaves those sites out.
  var ledger = match_up(Evidence { sites: Sites.without_guesses(graph), sketcher })

  // 2. Its entries tell those callees apart, so every later match can use all of the sites.
  var evidence = Evidence { sites: Sites.told_apart(graph, ledger), sketcher }
  if evidence.sites.needs_guesses(ledger) { ledger = match_up(evidence) }

  // 3. A match may have followed one site against several. Where they disagree, the majority wins.
  ledger = settle_disputes(evidence, ledger)

  // 4. It may also have gone by shape, size or resemblance, against sites that all agree. That's
  // judged by the sites of the pairs that it made, so the disputes have to be settled first.
  ledger = overrule_looks(edit evidence, ledger)

  // 5. The ties that remain take in their spare copies. This comes last, since any other match
  // would part them again.
  spares.join_conflicts(evidence.sites, ledger)
}

// Matches again for as long as most of some node's call sites are against its partner.
fn settle_disputes<S: Sketcher>(evidence: Evidence<S>, take ledger: Ledger) -> Ledger {
  proved require ledger.entry_of.size == evidence.sites.graph.nodes.size
  proved require every place in ledger.entry_of { place is not none }

  claim result.entry_of.size == evidence.sites.graph.nodes.size
  claim every place in result.entry_of { place is not none }

  var disputes = unbiased_disputes(evidence, ledger)

  // A pair that loses to twins was wrong, and so may be any vote that it cast or led to. So the
  // twins are paired first, and the other disputes are counted again.
  winners = majority.won_by_twins(evidence.sites.graph, disputes)
  if not majority.is_followed(ledger, winners) {
    ledger = match_up(evidence, winners)
    disputes = unbiased_disputes(evidence, ledger)
  }

  for _ in 0..max_recounts {
    if majority.is_followed(ledger, disputes) { break }
    ledger = match_up(evidence, disputes)
    disputes = majority.disputes(evidence.sites, ledger)
  }

  ledger
}

// A pair can vote for itself, by recursion or through the pairs that it led to, and that mustn't
// decide for or against equal code. So those disputes are counted in a match that leaves them open.
// If that bears the ledger out, the votes of its own pairs count after all.
fn unbiased_disputes<S: Sketcher>(evidence: Evidence<S>, ledger: Ledger) -> List<Tally> {
  disputes = majority.disputes(evidence.sites, ledger)
  suspended = majority.suspend(evidence.sites.graph, disputes)
  if suspended.is_empty() { return disputes }
  unbiased = majority.disputes(evidence.sites, match_up(evidence, suspended), suspended)
  if majority.is_followed(ledger, unbiased) { disputes } else { unbiased }
}

// Matches again, starting from the pairs that sites agree on, until those stay the same. Each new
// match has disputes of its own.
fn overrule_looks<S: Sketcher>(edit evidence: Evidence<S>, take ledger: Ledger) -> Ledger {
  proved require ledger.entry_of.size == evidence.sites.graph.nodes.size
  proved require every place in ledger.entry_of { place is not none }

  claim result.entry_of.size == evidence.sites.graph.nodes.size
  claim every place in result.entry_of { place is not none }

  for _ in 0..max_overrulings {
    agreed = majority.against_looks(evidence.sites, ledger)
    if agreed == evidence.agreed { break }
    evidence.agreed = agreed
    ledger = settle_disputes(evidence, match_up(evidence))
  }

  ledger
}
