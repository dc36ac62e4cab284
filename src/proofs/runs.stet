// Lemmas about the one way to store runs.
part of runs

// Two layers that have the same symbols are stored the same way, so `==` can compare them.
pub proof fn one_way_to_store(a: Runs, b: Runs) {
  require every at: Int { a.at(at) == b.at(at) }
  claim a == b

  prove every run in a.list { b.list.has(run) } by { is_in_both(a, b, run) }
  prove every run in b.list { a.list.has(run) } by { is_in_both(b, a, run) }

  same_members_sorted(a.list, b.list, (x, y) => x.start < y.start)
  prove a.directory.ends.size <= b.directory.ends.size
      and b.directory.ends.size <= a.directory.ends.size by {
    if a.directory.ends.get(b.directory.ends.size) is some(count) {
      prove b.list.has(a.list[count])
    }

    if b.directory.ends.get(a.directory.ends.size) is some(count) {
      prove a.list.has(b.list[count])
    }
  }

  prove every block, count in a.directory.ends { count == b.directory.ends[block] }
}

proof fn is_in_both(a: Runs, b: Runs, run: Run) {
  require a.list.has(run), every at: Int { a.at(at) == b.at(at) }
  claim b.list.has(run)

  prove b.at(run.start) == run.symbol

  if b.list.first_where(other => other.start <= run.start < other.end) is some(other) {
    is_longest(a, run)
    is_longest(b, other)
    prove a.at(run.start - 1) == b.at(run.start - 1)
      and a.at(run.end) == b.at(run.end)
      and a.at(other.end) == b.at(other.end)
    prove other == run
  }
}

pub proof fn Runs.holds_its_run(self, run: Run) {
  require @list.has(run)
  claim every at in run.start..run.end { @at(at) == run.symbol }
}

// A run is as long as it can be.
pub proof fn is_longest(runs: Runs, run: Run) {
  require runs.list.has(run)
  claim runs.at(run.start - 1) != run.symbol and runs.at(run.end) != run.symbol

  if runs.list.find(run) is some(i) {
    prove i == 0 or runs.list[i - 1].end <= run.start
    prove i + 1 == runs.list.size or run.end <= runs.list[i + 1].start
  }
}
