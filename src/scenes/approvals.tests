// Approving a proposal, and the two ways in which one goes stale. terms.tests covers the body.
import keys
import tasks
import server/scenarios { kill, start, wait }
import ./helpers {
  add, add_engineer, approve, correct, database_keys, disable, draft, draft_drain,
  expect_no_stale_file, giving, is_outage, is_refused, remove, set_hash_mask, set_priority,
  set_ranges, signed_in, stored_rows, two_engineers, with_faulty_draft, with_half_of_tv_cut,
  with_server,
}

with scenarios, Keys, keys.KeyChecks = database_keys()

test "a second engineer's approval applies a proposal, once" {
  with_server(() => {
    (ann, bo) = two_engineers()
    proposal = draft(ann, [add("10.0.0.1", 10)])
    expect is_refused(approve(ann, proposal), 403, "own_proposal")
    expect ann.get(proposal).text_at("status") == "open"

    expect approve(bo, proposal).body == `{"version":1}`
    shown = ann.get(proposal)
    expect shown.text_at("status") == "approved" and shown.text_at("approver") == "bo"
    expect shown.text_at("approved_at").starts_with("2027-03-01T09")
    expect ann.get("/candidates").json_at("candidate_set") == shown.json_at("after")

    expect is_refused(approve(bo, proposal), 409, "already_approved")
    expect approve(bo, "/proposals/99").status() == 404
    expect ann.get("/candidates").int_at("version") == 1
  })
}

test "an approval that's sent again with its key gets the first reply" {
  with_server(() => {
    (ann, bo) = two_engineers()
    proposal = draft(ann, [add("10.0.0.1", 10)])
    keyed = bo.with_header("idempotency-key", "k")
    for _ in 0..2 {
      reply = approve(keyed, proposal)
      expect reply.status() == 200 and reply.body == `{"version":1}`
    }

    expect is_refused(approve(bo, proposal), 409, "already_approved")
  })
}

test "of several approvals at once, only one is applied" {
  with_server(() => {
    (ann, bo) = two_engineers()
    (first, second) = (draft(ann, [add("10.0.0.1", 10)]), draft(bo, [add("10.0.0.2", 10)]))
    attempts = [(bo, first), (ann, second), (signed_in("admin"), first)]
    statuses = tasks.map_index(3, at => approve(attempts[at].0, attempts[at].1).status())
    expect statuses.sorted() == [200, 409, 409]

    winner = attempts[statuses.find(200) else panic("one was applied")].1
    current = ann.get("/candidates")
    expect current.int_at("version") == 1
    expect current.json_at("candidate_set") == ann.get(winner).json_at("after")
  })
}

test "whatever fails, an approval is saved whole or not at all" {
  set_time_limit(5m)
  with_server(() => {
    (ann, bo) = two_engineers()
    proposal = draft(ann, [add("10.0.0.1", 10)])
    reply = simulate(() => approve(bo, proposal))
    kill()
    start([])

    (shown, current) = (ann.get(proposal), ann.get("/candidates"))
    is_approved = shown.text_at("status") == "approved"
    expect is_approved or not (reply.end is :status(200))
    expect current.int_at("version") == if is_approved { 1 } else { 0 }
    expect current.json_at("candidate_set")
      == shown.json_at(if is_approved { "after" } else { "before" })
  })
}

// ## Stale proposals

test "a proposal can't be approved once the set has changed, even if it changes back" {
  with_server(() => {
    (ann, bo) = two_engineers()
    expect approve(bo, draft(ann, [add("10.0.0.1", 10)])).status() == 200
    late = draft(ann, [add("10.0.0.2", 15)])
    for priority in [20, 10] {
      expect approve(ann, draft(bo, [set_priority("10.0.0.1", priority)])).status() == 200
      expect is_refused(approve(bo, late), 409, "stale")
      expect bo.get(late).text_at("status") == "stale"
    }

    expect bo.get("/candidates").json_at("candidate_set") == bo.get(late).json_at("before")
  })
}

test "a proposal goes stale when its author is disabled, even for their new account" {
  with_server(() => {
    (ann, bo) = two_engineers()
    admin = signed_in("admin")
    (proposal, other) = (draft_drain(ann, bo), draft(bo, [set_priority("10.0.0.2", 30)]))
    kept = [
      "/candidates",
      "/proposals/1",
      "/proposals/1/preview",
      other,
      "{proposal}/preview",
      "{proposal}/impact",
    ]
    bodies = kept.map(path => bo.get(path).body)
    expect disable(admin, "ann").status() == 204

    rows = stored_rows()
    for approver in [bo, add_engineer(admin, "ann2")] {
      for terms in ["", giving(services_version: 7), "yes"] {
        refusal = approve(approver, proposal, terms)
        expect is_refused(refusal, 409, "stale") and refusal.text_at("error").contains("disabled")
      }
    }

    expect bo.get(proposal).text_at("status") == "stale"
    expect bo.get(proposal).text_at("author") == "ann"
    expect bo.get("/proposals").text_at("items.1.status") == "stale"
    for part in ["moves.csv", "impact.csv"] { expect_no_stale_file(bo.get("{proposal}/{part}")) }
    expect stored_rows() == rows and kept.map(path => bo.get(path).body) == bodies
    expect approve(admin, other).status() == 200
  })
}

test "a disabled engineer's approved proposal stays approved, and still downloads" {
  with_faulty_draft((ann, bo) => {
    cy = add_engineer(ann, "cy")
    approved = draft(cy, [set_hash_mask(28)])
    expect approve(bo, approved).status() == 200
    (stale, open) = (draft(cy, [remove("10.0.0.2")]), draft(ann, [remove("10.0.0.2")]))
    expect disable(ann, "cy").status() == 204

    for age, (path, status) in [(open, "open"), (stale, "stale"), (approved, "approved")] {
      expect bo.get("/proposals").text_at("items.{age}.status") == status
      expect bo.get(path).text_at("status") == status
    }

    for file in ["moves.csv", "impact.csv"] { expect bo.get("{approved}/{file}").status() == 200 }
  })
}

test "a disabled engineer's correction can still be reviewed, and their list still protects" {
  with_half_of_tv_cut((ann, bo, di) => {
    expect draft(di, [set_priority("10.0.0.1", 5)]) == "/proposals/3"
    expect correct(di, "/proposals/3", [set_ranges("10.0.0.1", ["232.0.0.0/8"])]).status() == 200
    expect draft(bo, [set_hash_mask(28)]) == "/proposals/4"
    expect disable(ann, "di").status() == 204

    var page = bo.get("/proposals?limit=1")
    for at, status in ["open", "stale", "open", "approved"] {
      if at > 0 {
        page = bo.get("/proposals?limit=1&after={page.text_at("next")}")
      }

      expect page.int_at("items.size") == 1 and page.text_at("items.0.status") == status
    }

    expect bo.get("/proposals/3/preview").int_at("revision") == 2
    impact = bo.get("/proposals/3/impact")
    expect impact.int_at("revision") == 2 and impact.text_at("changed_by") == "di"
    expect impact.int_at("moved") == 0 and impact.int_at("unlisted_lost") == 16_777_216
    expect is_outage(approve(bo, "/proposals/2"), "tv")
  })
}

test "an approval that's under way isn't saved once its proposal has been shown as stale" {
  with_server(() => {
    (ann, bo) = two_engineers()
    admin = signed_in("admin")
    proposal = draft(ann, [add("10.0.0.1", 10)])
    head_start = each(-20ms, 0ms, 20ms)
    (reply, status) = simulate(
      only: [],
      () => tasks.all(
        () => {
          wait(max(-head_start, 0ms))
          approve(bo, proposal)
        },
        () => {
          wait(max(head_start, 0ms))
          expect disable(admin, "ann").status() == 204
          admin.get(proposal).text_at("status")
        },
      ),
    )

    is_approved = reply.status() == 200
    expect is_approved or is_refused(reply, 409, "stale")
    expect status == if is_approved { "approved" } else { "stale" }
    expect bo.get("/candidates").int_at("version") == if is_approved { 1 } else { 0 }
  })
}
