// Finds the groups that some ranges have between them, with each group just once.
import ./ipv4 { Group, Range }

pub spec fn is_in(group: Group, ranges: [Range]) -> Bool {
  any range in ranges { range.first <= group <= range.last }
}

// The groups from `first` to `last`. Unlike a range, they needn't be a prefix.
pub data Run { first: Group, last: Group }

pub spec fn is_in_run(group: Group, runs: [Run]) -> Bool {
  any run in runs { run.first <= group <= run.last }
}

spec fn are_in_order(runs: [Run]) -> Bool {
  every at, run in runs {
    run.first <= run.last and every earlier in 0..at { runs[earlier].last < run.first }
  }
}

// Returns the ranges' groups as runs that are in order and don't overlap.
pub fn merged(ranges: [Range]) -> List<Run> {
  claim are_in_order(result)
  claim every group: Group { is_in_run(group, result) == is_in(group, ranges) }

  sorted = ranges.sorted_by(range => range.first)
  var runs = List<Run>()
  for done, range in sorted {
    invariant every run in runs {
      every later in sorted[done..] { run.first <= later.first }
    }

    invariant every group: Group { is_in_run(group, runs) == is_in(group, sorted[..done]) }

    if runs.last() is some(previous) and range.first <= previous.last {
      runs[runs.size - 1].last = max(previous.last, range.last)
    } else {
      runs.push(Run { first: range.first, last: range.last })
    }
  }

  runs
}

spec fn size_of(runs: [Run]) -> Int { runs.sum(run => run.last - run.first + 1) }

// This doesn't list the groups, so it's quick however many there are.
pub fn count_groups(ranges: [Range]) -> Int {
  claim result == groups_in(ranges).size
  claim result == every_group().count(group => is_in(group, ranges))

  runs = merged(ranges)
  proof counts_runs(runs)
  var count = 0
  for done, run in runs {
    invariant count == size_of(runs[..done])
    invariant 0 <= count <= if done == 0 { 0 } else { Int(runs[done - 1].last) }

    count += Int(run.last) - run.first + 1
  }

  count
}

pub spec fn is_ascending(groups: [Group]) -> Bool {
  every at, group in groups {
    every earlier in 0..at { groups[earlier] < group }
  }
}

fn Run.groups(self) -> List<Group> {
  require @first <= @last
  claim is_ascending(result)
  claim every group: Group { result.has(group) == (@first <= group <= @last) }

  List.filled_by(Int(@last) - @first + 1, at => Group(@first + at))
}

// Returns the ranges' groups in order.
pub fn groups_in(ranges: [Range]) -> List<Group> {
  claim is_ascending(result) and result.size == size_of(merged(ranges))
  claim every group: Group { result.has(group) == is_in(group, ranges) }

  runs = merged(ranges)
  var groups = List<Group>()
  for done, run in runs {
    invariant every group: Group { groups.has(group) == is_in_run(group, runs[..done]) }

    groups.append(run.groups())
  }

  groups
}

// ## Counting over every group

spec fn groups_below(end: Int) -> [Group] {
  claim if end <= ipv4.all_groups.last + 1 {
    is_ascending(result) and every group: Group { result.has(group) == (group < end) }
  }

  last = Group.of(end - 1) else return []
  groups_below(end - 1) + [last]
}

pub spec fn every_group() -> [Group] {
  claim is_ascending(result) and every group: Group { result.has(group) }

  groups_below(ipv4.all_groups.last + 1)
}

proof fn counts_one_run(run: Run, end: Int) {
  require run.first <= run.last, end <= ipv4.all_groups.last + 1
  claim groups_below(end).count(group => run.first <= group <= run.last)
    == max(min(end, run.last + 1) - run.first, 0)
}

proof fn counts_runs(runs: [Run]) {
  require are_in_order(runs)
  claim every_group().count(group => is_in_run(group, runs)) == size_of(runs)

  if runs.last() is some(last) {
    counts_runs(runs[..runs.size - 1])
    counts_one_run(last, ipv4.all_groups.last + 1)
  }
}
