import ./samples { candidate, set_of }

fn two_candidates() -> CandidateSet {
  set_of([candidate("10.0.0.1", 10), candidate("10.0.0.2", 20)])
}

fn after(changes: [Str]) -> CandidateSet {
  applied_to(two_candidates(), changes.map(text => json.decode<Change>(text)))
}

test "an update changes only what it names" {
  expect after([`{"action":"update","address":"10.0.0.2","priority":0}`]).candidates
    == [candidate("10.0.0.1", 10), candidate("10.0.0.2", 0)]
  expect after([`{"action":"update","address":"10.0.0.1","ranges":["239.0.0.0/8"]}`]).candidates
    == [candidate("10.0.0.1", 10, ["239.0.0.0/8"]), candidate("10.0.0.2", 20)]
  expect after([`{"action":"set_hash_mask","length":0}`])
    == set_of(two_candidates().candidates, hash_mask_length: 0)
}

test "changes are made in order" {
  add = `{"action":"add","address":"10.0.0.1","priority":5,"ranges":["224.0.0.0/4"]}`
  remove = `{"action":"remove","address":"10.0.0.1"}`
  expect after([remove, add]).candidates == [candidate("10.0.0.2", 20), candidate("10.0.0.1", 5)]
  expect after([add, remove]) fails Refusal { index: 0, problem: :already_candidate }
  expect after([remove, remove]) fails Refusal { index: 1, problem: :not_a_candidate }
}

test "a mistyped address isn't taken for a new candidate" {
  update = `{"action":"update","address":"10.0.0.9","priority":1,"ranges":["224.0.0.0/4"]}`
  expect after([update]) fails Refusal { index: 0, problem: :not_a_candidate }
}

test "a set holds up to 100 candidates" {
  additions = List.filled_by(101, n => {
    Candidate { address, priority, ranges } = candidate("10.0.0.{n}", 1)
    Change.add(Addition { address, priority, ranges })
  })

  expect applied_to(CandidateSet.empty(), additions[..100]).candidates.size == 100
  expect applied_to(CandidateSet.empty(), additions) fails Refusal {
    index: 100,
    problem: :set_is_full,
  }
}

test "a change that no router could take isn't read" {
  text = each(
    `{"action":"add","address":"239.0.0.1","priority":1,"ranges":["224.0.0.0/4"]}`,
    `{"action":"add","address":"10.0.0.1","priority":256,"ranges":["224.0.0.0/4"]}`,
    `{"action":"add","address":"10.0.0.1","priority":1,"ranges":[]}`,
    `{"action":"update","address":"10.0.0.1","ranges":["10.0.0.0/8"]}`,
    `{"action":"update","address":"10.0.0.1"}`,
    `{"action":"set_hash_mask","length":33}`,
  )
  expect json.try_decode<Change>(text) is none
}
