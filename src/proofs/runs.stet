// Lemmas about the one way to store runs.
part of runs

// Two layers that have the same symbols are stored the same way, so `==` can compare them.
pub proof fn one_way_to_store(a: Runs, b: Runs) {
  require every at: Int { a.at(at) == b.at(at) }
  claim a == b

  prove every run in a.list { b.list.has(run) } by { is_in_both(a, b, run) }
  prove every run in b.list { a.list.has(run) } by { is_in_both(b, a, run) }
}

proof fn is_in_both(a: Runs, b: Runs, run: Run) {
  require a.list.has(run), every at: Int { a.at(at) == b.at(at) }
  claim b.list.has(run)

  prove b.at(run.start) == run.symbol

  if b.list.first_where(other => other.start <= run.start < other.end) is some(other) {
    is_longest(a, run)
    is_longest(b, other)
  }
}

// A run is as long as it can be.
pub proof fn is_longest(runs: Runs, run: Run) {
  require runs.list.has(run)
  claim runs.at(run.start - 1) != run.symbol and runs.at(run.end) != run.symbol
}

// If no position from `end` on has a symbol, a run that starts there can be pushed.
pub proof fn Runs.ends_by(self, end: Int) {
  require every at: Int { at < end or @at(at) is none }
  claim @list.is_empty() or @list[@list.size - 1].end <= end

  if @list.last() is some(last) { prove @at(last.end - 1) == last.symbol }
}
