// What the package promises about raising a score.

part of scorecard

// Raising the points of any items lowers no score, and misses no minimum that was met.
pub proof fn raising_never_lowers(before: Scorecard, after: Scorecard, pending: Assumption) {
  spec low = before.results(pending)
  spec high = after.results(pending)

  require before.results(pending) returns _, after.results(pending) returns _
  require has_same_outline(before, after)
  require every name, entry in before.entries {
    is_same_or_raised(entry.mark, after.entries[name].mark)
  }

  claim is_not_lowered(low.score, high.score)
  claim every name, line in low.lines { is_not_lowered(line.score, high.lines.get(name)?.score) }
  claim every name in high.missed_minimums { low.missed_minimums.has(name) }

  outlook = Outlook { pending }
  lower = Run { entries: before.entries, outlook }
  higher = Run { entries: after.entries, outlook }
  a = roll_up(before.root, before.entries, outlook)
  b = roll_up(after.root, after.entries, outlook)
  runs_compare(before.root, lower, a, higher, b)

  // The prover can find these three steps, but by so long a search that a caller's release could
  // give up. They compare each node's two scores, and then tie those to its two lines.
  prove every name: Text {
    is_not_lowered(part_named(before.root, a, name)?.score, part_named(before.root, b, name)?.score)
  }

  prove every name: Text {
    low.lines.get(name)?.score == part_named(before.root, a, name)?.score
  }

  prove every name: Text {
    high.lines.get(name)?.score == part_named(before.root, b, name)?.score
  }
}
