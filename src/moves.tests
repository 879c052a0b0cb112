import random
import ./ipv4 { all_groups }
import ./samples { DrawnSet, Few, candidate, group, set_of, window }
import ./selection { Candidate }

fn describe(move: Move) -> Text {
  (first, last) = (Address { bits: move.first }, Address { bits: move.last })
  rps = [move.old_rp, move.new_rp].map(rp => rp.map(it => "{it}") else "none")
  "{first}-{last} {rps.join(" > ")}"
}

fn moves_between(before: [Candidate], after: [Candidate]) -> List<Text> {
  (old_set, new_set) = (set_of(before), set_of(after))
  page = find(old_set, new_set, all_groups.first, all_groups.last, Limits { moves: 100 })
  expect page.next is none
  page.moves.map(describe)
}

test "a change of priority moves only the groups that have another candidate" {
  backup = candidate("10.0.0.2", 20, ["239.0.0.0/8"])
  expect moves_between([candidate("10.0.0.1", 10), backup], [candidate("10.0.0.1", 30), backup])
    == ["239.0.0.0-239.255.255.255 10.0.0.1 > 10.0.0.2"]
}

test "groups that gain or lose their only RP are moves" {
  expect moves_between(
    [candidate("10.0.0.1", 1, ["239.1.0.0/16"])],
    [candidate("10.0.0.1", 1, ["239.1.0.0/17", "224.0.0.0/32"])],
  ) == ["224.0.0.0-224.0.0.0 none > 10.0.0.1", "239.1.128.0-239.1.255.255 10.0.0.1 > none"]
}

test "a new tie moves the blocks that the hash gives to the newcomer" {
  (first, second) = (candidate("10.0.0.1", 1), candidate("10.0.0.2", 1, ["239.1.1.0/27"]))
  expect moves_between([first], [first, second])
    == ["239.1.1.4-239.1.1.11 10.0.0.1 > 10.0.0.2", "239.1.1.24-239.1.1.31 10.0.0.1 > 10.0.0.2"]
}

test "a tie that the change leaves alone is skipped without hashing its groups" {
  tied: List<Candidate> = [candidate("10.0.0.1", 1), candidate("10.0.0.2", 1)]
  expect moves_between(tied, tied + [candidate("10.0.0.3", 2)]).is_empty()
}

test "a tied candidate that's removed and added again doesn't hold up the moves" {
  (first, second) = (candidate("10.0.0.1", 1), candidate("10.0.0.2", 1))
  newcomer = candidate("10.0.0.3", 0, ["239.1.1.0/30"])
  expect moves_between([first, second], [second, first, newcomer])
    == ["239.1.1.0-239.1.1.3 10.0.0.1 > 10.0.0.3"]
}

test "a search that finds nothing stops when its work runs out" {
  (high, low) = (candidate("138.0.0.1", 1), candidate("10.0.0.1", 1))
  (before, after) = (set_of([high]), set_of([high, low]))
  page = find(before, after, all_groups.first, all_groups.last, Limits { moves: 1, work: 30 })
  expect page == Page { moves: [], next: group("224.0.0.40") }
}

test "pages of any size add up to a comparison of each group" (
  old_set: DrawnSet,
  new_set: DrawnSet,
  size: Few,
  work: u8,
) {
  (before, after) = (old_set.build(), new_set.build())
  var listed = List<(u32, Address?, Address?)>(), next: Group? = window
  while next is some(first) {
    page =
      find(before, after, first, all_groups.last, Limits { moves: size + 1, work: Int(work) + 1 })
    expect page.moves.size <= size + 1
    for move in page.moves {
      for each_group in move.first..=move.last {
        listed.push((each_group, move.old_rp, move.new_rp))
      }
    }

    next = page.next
  }

  var expected = List<(u32, Address?, Address?)>()
  for each_group in window..=all_groups.last {
    (old_rp, new_rp) = (before.select(each_group), after.select(each_group))
    if old_rp != new_rp { expected.push((each_group, old_rp, new_rp)) }
  }

  expect listed == expected
}

fn shuffled(set: CandidateSet, edit rng: random.Rng) -> CandidateSet {
  var candidates = copy set.candidates
  rng.shuffle(edit candidates)
  set_of(candidates, set.hash_mask_length)
}

// The claims say that a page is exact as far as it goes, and this is about how far that is.
test "the order of the candidates never changes a page, or where it ends" (
  old_set: DrawnSet,
  new_set: DrawnSet,
  work: u8,
  seed: u8,
) {
  before = old_set.build()
  limits = Limits { moves: 64, work: Int(work) + 1 }
  var rng = random.new(seed)
  for after in [before, new_set.build()] {
    expect find(
      shuffled(before, edit rng),
      shuffled(after, edit rng),
      window,
      all_groups.last,
      limits,
    ) == find(before, after, window, all_groups.last, limits)
  }
}
