import ./samples { DrawnRange, DrawnSet, address, candidate, service, set_of, window }

test "totals are sorted as numbers, with none first" {
  before = set_of([
    candidate("10.0.0.10", 1, ["239.0.0.0/31"]),
    candidate("10.0.0.9", 1, ["239.0.0.2/31", "239.0.0.4/31"]),
  ])
  after = set_of([
    candidate("192.0.2.1", 1, ["239.0.0.0/31", "239.0.0.2", "239.0.0.6"]),
    candidate("20.0.0.1", 1, ["239.0.0.3"]),
  ])
  totals = survey(before, after, [service("tv", ["239.0.0.0/29"])]).report().totals
  expect totals.map(total => json.encode(total)) == [
    `{"old_rp":null,"new_rp":"192.0.2.1","groups":1}`,
    `{"old_rp":"10.0.0.9","new_rp":null,"groups":2}`,
    `{"old_rp":"10.0.0.9","new_rp":"20.0.0.1","groups":1}`,
    `{"old_rp":"10.0.0.9","new_rp":"192.0.2.1","groups":1}`,
    `{"old_rp":"10.0.0.10","new_rp":"192.0.2.1","groups":2}`,
  ]
}

test "services are sorted by code point" {
  names: List<Text> = ["10", "9", "TV", "feeds", "tv", "tv2", "é", "\u{ff5e}", "📺"]
  listed = names.reversed().map(name => service(name, ["224.0.0.0", "239.255.255.255"]))
  report = survey(set_of([]), set_of([candidate("10.0.0.1", 1)]), listed).report()
  expect report.services.map(each_service => each_service.name) == names
  expect report.groups == 2 and report.moved == 2
}

// ## Against the preview

type DrawnServices = [[DrawnRange; 3]; 3]

// They're named c, b and a.
fn services_of(drawn: DrawnServices) -> List<Service> {
  List.filled_by(3, at => {
    ranges = drawn[at].map(range => "{range.build()}")
    service(["c", "b", "a"][at], ranges.map(text => text[..]))
  })
}

fn uses_group(listed: Service, group: Group) -> Bool {
  listed.ranges.any(range => range.has(group))
}

fn window_groups() -> List<Group> { List.filled_by(64, at => Group(window + at)) }

// Returns the preview's moves, with one for each group.
fn previewed(before: CandidateSet, after: CandidateSet) -> List<Move> {
  page = moves.find(before, after, window, ipv4.all_groups.last, moves.Limits { moves: 64 })
  expect page.next is none
  window_groups().filter_map(group => {
    move = try page.moves.first_where(listed => listed.first <= group <= listed.last)
    Move { ..move, first: group, last: group }
  })
}

test "a report counts the preview's moves among the groups in use" (
  old_set: DrawnSet,
  new_set: DrawnSet,
  drawn: DrawnServices,
) {
  (before, after, listed) = (old_set.build(), new_set.build(), services_of(drawn))
  report = survey(before, after, listed).report()

  in_use = window_groups().filter(group => listed.any(user => uses_group(user, group)))
  moved = previewed(before, after).filter(move => in_use.has(move.first))
  expect report.groups == in_use.size and report.moved == moved.size

  var totals = List<Total>()
  rps = [none]
    + ["10.0.0.1", "10.0.0.2", "138.0.0.1", "192.0.2.77"].map(text => some(address(text)))
  for old_rp in rps {
    for new_rp in rps {
      groups = moved.count(move => move.old_rp == old_rp and move.new_rp == new_rp)
      if groups > 0 { totals.push(Total { old_rp, new_rp, groups }) }
    }
  }

  expect report.totals == totals

  var affected = List<Affected>()
  for user in listed.reversed() {
    own = moved.filter(move => uses_group(user, move.first))
    groups = in_use.count(group => uses_group(user, group))
    lost = own.count(move => move.new_rp is none)
    expect runs.count_groups(user.ranges) == groups
    if not own.is_empty() {
      affected.push(Affected { name: user.name, owner: "NOC", groups, moved: own.size, lost })
    }
  }

  expect report.services == affected
  expect outage(before, after, listed)
    == affected.filter(user => user.lost > 0).map(user => user.name)
}

test "each of the preview's losses is in the report's totals, or else counted as unlisted" (
  old_set: DrawnSet,
  new_set: DrawnSet,
  drawn: DrawnRange,
) {
  (before, after) = (old_set.build(), new_set.build())
  listed = ["a", "b"].map(name => service(name, ["{drawn.build()}"]))
  totals = survey(before, after, listed).report().totals
  in_use = totals.filter(total => total.new_rp is none).sum(total => total.groups)
  expect in_use + count_unlisted_lost(before, after, listed)
    == previewed(before, after).count(move => move.new_rp is none)
}

test "a file lists the preview's moves for each service, with neighbors joined" (
  old_set: DrawnSet,
  new_set: DrawnSet,
  drawn: DrawnServices,
) {
  (before, after, listed) = (old_set.build(), new_set.build(), services_of(drawn))
  var expected = List<(Text, Move)>()
  for user in listed.reversed() {
    for move in previewed(before, after) {
      if uses_group(user, move.first) { expected.push((user.name, move)) }
    }
  }

  surveyed = survey(before, after, listed)
  lines = surveyed.lines()
  var found = List<(Text, Move)>()
  for at, line in lines {
    move = line.move
    for group in move.first..=move.last {
      found.push((copy line.name, Move { ..move, first: group, last: group }))
    }

    if lines.get(at + 1) is some(next)
        and next.name == line.name
        and next.move.first == move.last + 1 {
      expect next.move.old_rp != move.old_rp or next.move.new_rp != move.new_rp
    }
  }

  expect found == expected
}
