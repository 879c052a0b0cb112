// Works out what a change of the candidates does to the groups that services use.
//
// A list of services has few enough groups to look at each one, so nothing here is paged.
import json { Json }
import ./ipv4 { Address, Group }
import ./moves { Move }
import ./runs
import ./selection { CandidateSet }
import ./services { Service }

// A group's RP before and after the change, which may be the same.
pub data Outcome { group: Group, old_rp: Address?, new_rp: Address? }

fn Outcome.is_move(self) -> Bool { @old_rp != @new_rp }

fn Outcome.is_loss(self) -> Bool { @old_rp is not none and @new_rp is none }

// A service, with an outcome for each of its groups, in order.
pub data Usage { name: Text, owner: Text, outcomes: List<Outcome> }

// `in_use` has each group that any service uses, once and in order. `services` are by name.
pub data Survey { in_use: List<Outcome>, services: List<Usage> }

pub fn survey(before: CandidateSet, after: CandidateSet, listed: [Service]) -> Survey {
  groups = runs.groups_in(listed.flat_map(service => service.ranges))
  (old_rps, new_rps) = (before.select_each(groups), after.select_each(groups))
  in_use = List.filled_by(groups.size, at => Outcome {
    group: groups[at],
    old_rp: old_rps[at],
    new_rp: new_rps[at],
  })

  services = listed.sorted_by(service => service.name).map(service => Usage.of(service, in_use))
  Survey { in_use, services }
}

fn Usage.of(service: Service, in_use: [Outcome]) -> Usage {
  outcomes = runs.groups_in(service.ranges).map(group => outcome_of(group, in_use))
  Usage { name: service.name, owner: service.owner, outcomes }
}

fn outcome_of(group: Group, in_use: [Outcome]) -> Outcome {
  in_use[in_use.partition_point(outcome => outcome.group < group)]
}

// ## The report

pub data Total { old_rp: Address?, new_rp: Address?, groups: Int }
pub Total is Json { writes_null = true }

pub data Affected is Json { name: Text, owner: Text, groups: Int, moved: Int, lost: Int }
pub data Report is Json { groups: Int, moved: Int, totals: List<Total>, services: List<Affected> }

pub fn Survey.report(self) -> Report {
  Report {
    groups: @in_use.size,
    moved: @in_use.count(Outcome.is_move),
    totals: totals_of(@in_use),
    services: @services.map(Affected.of).filter(service => service.moved > 0),
  }
}

fn Affected.of(usage: Usage) -> Affected {
  Affected {
    name: usage.name,
    owner: usage.owner,
    groups: usage.outcomes.size,
    moved: usage.outcomes.count(Outcome.is_move),
    lost: usage.outcomes.count(Outcome.is_loss),
  }
}

fn totals_of(outcomes: [Outcome]) -> List<Total> {
  var counts = Map<(Address?, Address?), Int>()
  for outcome in outcomes {
    if outcome.is_move() { counts.increment((outcome.old_rp, outcome.new_rp)) }
  }

  totals = counts.map((pair, groups) => Total { old_rp: pair.0, new_rp: pair.1, groups })
  totals.sorted_by(total => (place_of(total.old_rp), place_of(total.new_rp)))
}

// Addresses are sorted as numbers, with none first.
fn place_of(rp: Address?) -> Int {
  if rp is some(address) { address.bits } else { -1 }
}

// ## Outages

pub spec fn loses_rp(service: Service, before: CandidateSet, after: CandidateSet) -> Bool {
  any group: Group {
    runs.is_in(group, service.ranges)
      and before.select(group) is not none
      and after.select(group) is none
  }
}

// Returns the names of the services that lose an RP, in order.
pub fn outage(before: CandidateSet, after: CandidateSet, listed: [Service]) -> List<Text> {
  survey(before, after, listed).services
    .filter(usage => usage.outcomes.any(Outcome.is_loss))
    .map(usage => usage.name)
}

// ## The file

// One of a service's moves.
pub data Line { name: Str, owner: Str, move: Move }

pub fn Survey.lines(self) -> List<Line> {
  var lines = List<Line>()
  for usage in @services {
    for move in moves_among(usage.outcomes) {
      lines.push(Line { name: usage.name, owner: usage.owner, move })
    }
  }

  lines
}

// Neighbors that make the same move are joined.
fn moves_among(outcomes: [Outcome]) -> List<Move> {
  var found = List<Move>()
  for outcome in outcomes {
    if not outcome.is_move() { continue }

    Outcome { group, old_rp, new_rp } = outcome
    move = Move { first: group, last: group, old_rp, new_rp }
    if found.last() is some(previous) and previous.is_continued_by(move) {
      found[found.size - 1].last = group
    } else {
      found.push(move)
    }
  }

  found
}
