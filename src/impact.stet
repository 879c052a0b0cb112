// Works out what a change of the candidates does to the groups that services use.
//
// A list of services has few enough groups to look at each one, so nothing here is paged. The
// groups outside it are only counted.
import json { Json }
import ./ipv4 { Address, Group, Range }
import ./moves { Move }
import ./runs
import ./selection { CandidateSet }
import ./services { Service }

// A group's RP before and after the change, which may be the same.
pub data Outcome { group: Group, old_rp: Address?, new_rp: Address? }

fn Outcome.is_move(self) -> Bool { @old_rp != @new_rp }

fn Outcome.is_loss(self) -> Bool { @old_rp is not none and @new_rp is none }

// A service, with an outcome for each of its groups, in order.
pub data Usage { name: Text, owner: Text, outcomes: List<Outcome> }

// `in_use` has each group that any service uses, once and in order. `services` are by name.
pub data Survey { in_use: List<Outcome>, services: List<Usage> }

spec fn are_in_order(outcomes: [Outcome]) -> Bool {
  every at, outcome in outcomes {
    every earlier in 0..at { outcomes[earlier].group < outcome.group }
  }
}

// Each group in the ranges is there once, in order, with the RPs that a preview shows for it. No
// other group is.
spec fn are_exact(
  outcomes: [Outcome],
  ranges: [Range],
  before: CandidateSet,
  after: CandidateSet,
) -> Bool {
  are_in_order(outcomes)
    and every outcome in outcomes {
      runs.is_in(outcome.group, ranges)
        and outcome.old_rp == before.select(outcome.group)
        and outcome.new_rp == after.select(outcome.group)
    }
    and every group: Group {
      if runs.is_in(group, ranges) {
        any outcome in outcomes { outcome.group == group }
      }
    }
}

spec fn Usage.is_of(self, service: Service, before: CandidateSet, after: CandidateSet) -> Bool {
  @name == service.name
    and @owner == service.owner
    and are_exact(@outcomes, service.ranges, before, after)
}

pub spec fn Survey.is_of(
  self,
  before: CandidateSet,
  after: CandidateSet,
  listed: [Service],
) -> Bool {
  are_exact(@in_use, listed.flat_map(service => service.ranges), before, after)
    and @services.size == listed.size
    and every at, service in sorted_by_name(listed) { @services[at].is_of(service, before, after) }
}

pub fn survey(before: CandidateSet, after: CandidateSet, listed: [Service]) -> Survey {
  claim result.is_of(before, after, listed)

  ranges = listed.flat_map(service => service.ranges)
  in_use = outcomes_in(ranges, before, after)
  by_name = sorted_by_name(listed)
  services = by_name.map(service => Usage.of(service, in_use))
  prove every at, service in by_name { services[at].is_of(service, before, after) } by {
    prove every group: Group {
      if runs.is_in(group, service.ranges) { runs.is_in(group, ranges) }
    }
  }

  Survey { in_use, services }
}

fn sorted_by_name(listed: [Service]) -> List<Service> {
  claim is_permutation(result, listed)
  claim every at, service in result {
    every earlier in 0..at { result[earlier].name <= service.name }
  }

  listed.sorted_by(service => service.name)
}

fn outcomes_in(ranges: [Range], before: CandidateSet, after: CandidateSet) -> List<Outcome> {
  claim are_exact(result, ranges, before, after)

  groups = runs.groups_in(ranges)
  (old_rps, new_rps) = (before.select_each(groups), after.select_each(groups))
  List.filled_by(groups.size, at => Outcome {
    group: groups[at],
    old_rp: old_rps[at],
    new_rp: new_rps[at],
  })
}

fn Usage.of(service: Service, in_use: [Outcome]) -> Usage {
  claim every ranges: List<Range>, before: CandidateSet, after: CandidateSet {
    if are_exact(in_use, ranges, before, after) and every group: Group {
      if runs.is_in(group, service.ranges) { runs.is_in(group, ranges) }
    } {
      result.is_of(service, before, after)
    }
  }

  outcomes = runs.groups_in(service.ranges).map(group => outcome_of(group, in_use))
  Usage { name: service.name, owner: service.owner, outcomes }
}

fn outcome_of(group: Group, in_use: [Outcome]) -> Outcome {
  claim every outcome in in_use {
    if are_in_order(in_use) and outcome.group == group { result == outcome }
  }

  in_use[in_use.partition_point(outcome => outcome.group < group)]
}

// ## The report

pub data Total { old_rp: Address?, new_rp: Address?, groups: Int }
pub Total is Json { writes_null = true }

pub data Affected is Json { name: Text, owner: Text, groups: Int, moved: Int, lost: Int }
pub data Report is Json { groups: Int, moved: Int, totals: List<Total>, services: List<Affected> }

spec fn count_moves(outcomes: [Outcome]) -> Int {
  outcomes.count(outcome => outcome.old_rp != outcome.new_rp)
}

spec fn count_pair(outcomes: [Outcome], old_rp: Address?, new_rp: Address?) -> Int {
  outcomes.count(outcome => outcome.old_rp == old_rp and outcome.new_rp == new_rp)
}

// There's a total for each pair of RPs that occurs among the moves, and for no other.
spec fn are_totals_of(totals: [Total], outcomes: [Outcome]) -> Bool {
  every total in totals {
    total.old_rp != total.new_rp
      and 0 < total.groups
      and total.groups == count_pair(outcomes, total.old_rp, total.new_rp)
  }
    and every outcome in outcomes {
      if outcome.old_rp != outcome.new_rp {
        any total in totals {
          total.old_rp == outcome.old_rp and total.new_rp == outcome.new_rp
        }
      }
    }
}

spec fn Affected.counts(self, usage: Usage) -> Bool {
  @name == usage.name
    and @owner == usage.owner
    and @groups == usage.outcomes.size
    and @moved == count_moves(usage.outcomes)
    and @lost
      == usage.outcomes.count(outcome => outcome.old_rp is not none and outcome.new_rp is none)
}

pub spec fn Report.counts(self, surveyed: Survey) -> Bool {
  with_moves = surveyed.services.filter(usage => count_moves(usage.outcomes) > 0)
  @groups == surveyed.in_use.size
    and @moved == count_moves(surveyed.in_use)
    and are_totals_of(@totals, surveyed.in_use)
    and @services.size == with_moves.size
    and every at, usage in with_moves { @services[at].counts(usage) }
}

pub fn Survey.report(self) -> Report {
  claim result.counts(self)

  Report {
    groups: @in_use.size,
    moved: @in_use.count(Outcome.is_move),
    totals: totals_of(@in_use),
    services: @services.filter(usage => usage.outcomes.count(Outcome.is_move) > 0).map(Affected.of),
  }
}

fn Affected.of(usage: Usage) -> Affected {
  claim result.counts(usage)

  Affected {
    name: usage.name,
    owner: usage.owner,
    groups: usage.outcomes.size,
    moved: usage.outcomes.count(Outcome.is_move),
    lost: usage.outcomes.count(Outcome.is_loss),
  }
}

fn totals_of(outcomes: [Outcome]) -> List<Total> {
  claim are_totals_of(result, outcomes)

  var counts = Map<(Address?, Address?), Int>()
  for done, outcome in outcomes {
    invariant every pair, groups in counts { pair.0 != pair.1 and groups > 0 }
    invariant every old_rp: Address?, new_rp: Address? {
      if old_rp != new_rp {
        (counts.get((old_rp, new_rp)) else 0) == count_pair(outcomes[..done], old_rp, new_rp)
      }
    }

    if outcome.is_move() { counts.increment((outcome.old_rp, outcome.new_rp)) }
  }

  totals = counts.map((pair, groups) => Total { old_rp: pair.0, new_rp: pair.1, groups })
  totals.sorted_by(total => (place_of(total.old_rp), place_of(total.new_rp)))
}

// Addresses are sorted as numbers, with none first.
fn place_of(rp: Address?) -> Int {
  if rp is some(address) { address.bits } else { -1 }
}

// ## Groups that aren't listed

spec fn is_unlisted_loss(
  group: Group,
  before: CandidateSet,
  after: CandidateSet,
  listed: [Service],
) -> Bool {
  before.select(group) is not none
    and after.select(group) is none
    and every service in listed { not runs.is_in(group, service.ranges) }
}

pub spec fn unlisted_losses(before: CandidateSet, after: CandidateSet, listed: [Service]) -> Int {
  runs.every_group().count(group => is_unlisted_loss(group, before, after, listed))
}

// There are too many of these to look at each. They're what the old set's ranges add to those of
// the new set and the services.
pub fn count_unlisted_lost(before: CandidateSet, after: CandidateSet, listed: [Service]) -> Int {
  claim result == unlisted_losses(before, after, listed)

  spared = ranges_of(after) + listed.flat_map(service => service.ranges)
  runs.count_groups(spared + ranges_of(before)) - runs.count_groups(spared)
}

fn ranges_of(set: CandidateSet) -> List<Range> {
  claim every group: Group { runs.is_in(group, result) == (set.select(group) is not none) }

  set.candidates.flat_map(candidate => candidate.ranges)
}

// ## Outages

pub spec fn loses_rp(service: Service, before: CandidateSet, after: CandidateSet) -> Bool {
  any group: Group {
    runs.is_in(group, service.ranges)
      and before.select(group) is not none
      and after.select(group) is none
  }
}

// Returns the names of the services that lose an RP, in order.
pub fn outage(before: CandidateSet, after: CandidateSet, listed: [Service]) -> List<Text> {
  claim every service in listed {
    if loses_rp(service, before, after) { result.has(service.name) }
  }

  claim every name in result {
    any service in listed { service.name == name and loses_rp(service, before, after) }
  }

  claim result.is_sorted()

  surveyed = survey(before, after, listed)
  spec by_name = sorted_by_name(listed)
  prove every at, service in by_name {
    surveyed.services[at].name == service.name
      and surveyed.services[at].outcomes.any(Outcome.is_loss) == loses_rp(service, before, after)
  }

  hit = surveyed.services.filter(usage => usage.outcomes.any(Outcome.is_loss))
  prove every at, usage in surveyed.services {
    every earlier in 0..at { surveyed.services[earlier].name <= usage.name }
  }

  prove every at, usage in hit {
    every earlier in 0..at { hit[earlier].name <= usage.name }
  }

  hit.map(usage => usage.name)
}

// ## The file

// One of a service's moves.
pub data Line { name: Str, owner: Str, move: Move }

pub fn Survey.lines(self) -> List<Line> {
  @services.flat_map(usage => moves_among(usage.outcomes)
    .map(move => Line { name: usage.name, owner: usage.owner, move }))
}

spec fn is_part_of(outcome: Outcome, move: Move) -> Bool {
  move.first <= outcome.group <= move.last
    and outcome.old_rp == move.old_rp
    and outcome.new_rp == move.new_rp
}

// Each outcome that's a move is listed once, in order, and no other group is. Neighbors that make
// the same move are joined.
spec fn lists_exactly(found: [Move], outcomes: [Outcome]) -> Bool {
  every move in found {
    move.first <= move.last and move.old_rp != move.new_rp and every group: Group {
      if move.first <= group <= move.last {
        outcomes.has(Outcome { group, old_rp: move.old_rp, new_rp: move.new_rp })
      }
    }
  }
    and every outcome in outcomes {
      if outcome.old_rp != outcome.new_rp {
        any move in found { is_part_of(outcome, move) }
      }
    }
    and every at in 1..found.size {
      found[at - 1].last < found[at].first
        and (found[at - 1].last + 1 < found[at].first
          or found[at - 1].old_rp != found[at].old_rp
          or found[at - 1].new_rp != found[at].new_rp)
    }
}

fn moves_among(outcomes: [Outcome]) -> List<Move> {
  claim if are_in_order(outcomes) { lists_exactly(result, outcomes) }

  var found = List<Move>()
  for done, outcome in outcomes {
    invariant if are_in_order(outcomes) { lists_exactly(found, outcomes[..done]) }

    if not outcome.is_move() { continue }

    Outcome { group, old_rp, new_rp } = outcome
    move = Move { first: group, last: group, old_rp, new_rp }
    if found.last() is some(previous) and previous.is_continued_by(move) {
      found[found.size - 1].last = group
    } else {
      found.push(move)
    }
  }

  found
}
