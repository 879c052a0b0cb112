// Finds the groups that some ranges have between them, with each group just once.
import ./ipv4 { Group, Range }

pub spec fn is_in(group: Group, ranges: [Range]) -> Bool {
  any range in ranges { range.first <= group <= range.last }
}

// The groups from `first` to `last`. Unlike a range, they needn't be a prefix.
pub data Run { first: Group, last: Group }

// Returns the ranges' groups as runs that are in order and don't overlap.
pub fn merged(ranges: [Range]) -> List<Run> {
  var runs = List<Run>()
  for range in ranges.sorted_by(each_range => each_range.first) {
    if runs.last() is some(previous) and range.first <= previous.last {
      runs[runs.size - 1].last = max(previous.last, range.last)
    } else {
      runs.push(Run { first: range.first, last: range.last })
    }
  }

  runs
}

// This doesn't list the groups, so it's quick however many there are.
pub fn count_groups(ranges: [Range]) -> Int {
  merged(ranges).sum(run => Int(run.last) - run.first + 1)
}

// Returns the ranges' groups in order.
pub fn groups_in(ranges: [Range]) -> List<Group> {
  var groups = List<Group>()
  for run in merged(ranges) {
    for group in run.first..=run.last { groups.push(group) }
  }

  groups
}
