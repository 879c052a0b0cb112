// Drafting and correcting a proposal.
import json
import keys
import tasks
import server/scenarios { kill, start, wait }
import ./helpers {
  add, approve, correct, database_keys, draft, draft_body, expect_file, expect_impact_file,
  expect_tv_impact, is_refused, removal, remove, send_draft, set_hash_mask, set_priority, signed_in,
  stored_rows, two_engineers, widening, with_faulty_draft, with_half_of_tv_cut, with_server,
}

with scenarios, Keys, keys.KeyChecks = database_keys()

// ## Drafts

test "a draft is shown to other engineers, and leaves the candidates alone" {
  with_server(() => {
    (ann, bo) = two_engineers()
    shown = bo.get(draft(ann, [add("10.0.0.1", 10)]))
    expect shown.text_at("title") == "CHG-1" and shown.text_at("author") == "ann"
    expect shown.json_at("changes.0") == add("10.0.0.1", 10)
    expect shown.int_at("before.candidates.size") == 0
    expect shown.json_at("after.candidates")
      == `[{"address":"10.0.0.1","priority":10,"ranges":["224.0.0.0/4"]}]`
    expect bo.get("/candidates").body
      == `{"version":0,"candidate_set":{"hash_mask_length":30,"candidates":[]}}`
    expect bo.get("/proposals/99").status() == 404
  })
}

test "proposals are listed newest first, a page at a time" {
  with_server(() => {
    (ann, bo) = two_engineers()
    for author in [ann, bo] { _ = draft(author, [add("10.0.0.1", 10)]) }
    first = ann.get("/proposals?limit=1")
    expect first.text_at("items.0.author") == "bo"
    expect ann.get("/proposals?after={first.text_at("next")}").text_at("items.0.author") == "ann"
  })
}

test "a draft that can't be applied says why, and isn't saved" {
  with_server(() => {
    admin = signed_in("admin")
    unknown = send_draft(admin, [add("10.0.0.1", 10), set_priority("10.0.0.9", 1)])
    expect unknown.status() == 400 and unknown.text_at("field") == "changes[1].address"
    expect unknown.contains("isn't a candidate")

    unicast = send_draft(admin, [add("10.0.0.1", 10, "10.0.0.0/8")])
    expect unicast.status() == 400 and unicast.contains("inside 224.0.0.0/4")
    expect send_draft(admin, []).status() == 400
    expect admin.get("/proposals").int_at("items.size") == 0
  })
}

test "a draft is accepted up to its limits, and no further" {
  with_server(() => {
    admin = signed_in("admin")
    change = set_hash_mask(30)
    for (count, status) in [(250, 201), (251, 400)] {
      expect send_draft(admin, List.filled(count, change)).status() == status
    }

    for (length, status) in [(0, 400), (200, 201), (201, 400)] {
      expect send_draft(admin, [change], title: "é".repeat(length)).status() == status
    }
  })
}

test "a draft that's sent again after a lost reply is saved once" {
  with_server(() => {
    admin = signed_in("admin").with_header("idempotency-key", "k")
    _ = simulate(only: [:lost_reply], () => send_draft(admin, [add("10.0.0.1", 10)]))
    expect send_draft(admin, [add("10.0.0.1", 10)]).status() == 201
    expect admin.get("/proposals").int_at("items.size") == 1
  })
}

test "a draft that races an approval is wholly against the old set or the new one" {
  with_server(() => {
    (ann, bo) = two_engineers()
    first = draft(ann, [add("10.0.0.1", 10)])
    replies = simulate(only: [], () => tasks.map_index(2, at => {
      if at == 0 { approve(bo, first) } else { send_draft(ann, [add("10.0.0.2", 10)]) }
    }))

    expect replies.map(reply => reply.status()) == [200, 201]

    second = "/proposals/{replies[1].int_at("id")}"
    shown = bo.get(second)
    is_later = shown.int_at("base_version") == 1
    expect shown.json_at("before")
      == bo.get(first).json_at(if is_later { "after" } else { "before" })
    expect approve(bo, second).status() == if is_later { 200 } else { 409 }
  })
}

// ## Corrections

test "a correction replaces a proposal's title and changes, and nothing else" {
  with_faulty_draft((ann, bo) => {
    drafted = bo.get("/proposals/2")
    expect drafted.int_at("revision") == 1
    expect_tv_impact(bo, moved: 9, lost: 1)
    rival = draft(ann, [removal])
    others = ["/candidates", "/services", "/proposals/1", rival]
    bodies = others.map(path => bo.get(path).body)

    wait(1h)
    reply = correct(ann, "/proposals/2", [removal, widening], title: "Move to 10.0.0.2")
    expect reply.status() == 200 and reply.body == `{"id":2,"revision":2}`
    shown = bo.get("/proposals/2")
    expect shown.text_at("status") == "open" and shown.text_at("title") == "Move to 10.0.0.2"
    expect shown.json_at("changes") == "[{removal},{widening}]"
    for field in ["id", "author", "drafted_at", "base_version", "before"] {
      expect shown.json_at(field) == drafted.json_at(field)
    }

    expect shown.json_at("after.candidates")
      == `[{"address":"10.0.0.2","priority":20,"ranges":["224.0.0.0/4"]}]`
    expect_tv_impact(bo, moved: 9, lost: 0)
    listed = bo.get("/proposals")
    expect listed.int_at("items.size") == 3 and listed.int_at("items.1.revision") == 2
    expect others.map(path => bo.get(path).body) == bodies

    // It counts even if nothing differs.
    again = correct(ann, "/proposals/2", [removal, widening], title: "Move to 10.0.0.2")
    expect again.int_at("revision") == 3
  })
}

test "a second correction leaves nothing of the first, and counts once if it's sent again" {
  with_faulty_draft((ann, bo) => {
    expect correct(ann, "/proposals/2", [removal, widening]).status() == 200
    keyed = ann.with_header("idempotency-key", "k")
    for _ in 0..2 {
      expect correct(keyed, "/proposals/2", [set_priority("10.0.0.1", 30)]).body
        == `{"id":2,"revision":3}`
      shown = bo.get("/proposals/2")
      expect shown.int_at("revision") == 3
      expect shown.json_at("after")
        == shown.json_at("before").replace(`"priority":10`, `"priority":30`)
      expect bo.get("/proposals/2/preview").json_at("moves")
        == `[{"first_group":"239.0.0.0","last_group":"239.255.255.255","old_rp":"10.0.0.1","new_rp":"10.0.0.2"}]`
      row = "239.0.0.0,239.255.255.255,10.0.0.1,10.0.0.2\r\n"
      expect_file(bo.get("/proposals/2/moves.csv"), "proposal-2-revision-3-moves.csv", row)
      expect_tv_impact(bo, moved: 8, lost: 0)
      expect_impact_file(bo, 2, ["tv,Video,239.1.0.8,239.1.0.15,10.0.0.1,10.0.0.2"], revision: 3)
      kill()
      start([])
    }
  })
}

test "a correction is refused for the first reason that applies, and changes nothing" {
  with_faulty_draft((ann, bo) => {
    expect correct(ann, "/proposals/2", [removal, widening]).status() == 200
    expect draft(bo, [set_hash_mask(28)]) == "/proposals/3"
    impossible = remove("10.0.0.9")
    rows = stored_rows()
    for change in [removal, impossible] {
      for engineer in [ann, bo] {
        expect correct(engineer, "/proposals/99", [change]).status() == 404
        expect is_refused(correct(engineer, "/proposals/1", [change]), 409, "already_approved")
      }

      expect is_refused(correct(bo, "/proposals/2", [change]), 403, "not_author")
      expect is_refused(correct(ann, "/proposals/3", [change]), 403, "not_author")
    }

    refusal = correct(ann, "/proposals/2", [impossible])
    expect refusal.status() == 400 and refusal.text_at("field") == "changes[0].address"
    empty = correct(ann, "/proposals/2", [])
    expect empty.status() == 400 and empty.text_at("field") == "changes"
    expect correct(ann, "/proposals/99", []).status() == 404
    expect stored_rows() == rows

    expect approve(ann, "/proposals/3").status() == 200
    stale_rows = stored_rows()
    for change in [removal, impossible] {
      expect is_refused(correct(ann, "/proposals/2", [change]), 409, "stale")
      expect is_refused(correct(bo, "/proposals/2", [change]), 403, "not_author")
    }

    expect stored_rows() == stale_rows
    expect [1, 2, 3].map(id => bo.get("/proposals/{id}").int_at("revision")) == [1, 2, 1]
  })
}

test "a correction's body is checked before its proposal's status or author" {
  with_half_of_tv_cut((_, bo, di) => {
    for refusal in [correct(di, "/proposals/1", []), correct(bo, "/proposals/2", [])] {
      expect refusal.status() == 400 and refusal.text_at("field") == "changes"
    }
  })
}

test "a correction has a draft's rules and limits" {
  with_server(() => {
    admin = signed_in("admin")
    change = set_hash_mask(30)
    proposal = draft(admin, [change])
    cases = [
      (draft_body(List.filled(250, change), "é".repeat(200)), 200),
      (draft_body([change], "t").pad_end(512 * 1_024), 200),
      (draft_body([change], "t").pad_end(512 * 1_024 + 1), 413),
      (draft_body(List.filled(251, change), "t"), 400),
      (draft_body([change], ""), 400),
      (draft_body([change], "é".repeat(201)), 400),
      (draft_body([change], `\u0000`), 400),
      (draft_body([add("10.0.0.1", 1), add("10.0.0.1", 2)], "t"), 400),
      (draft_body(List.filled_by(101, at => add("10.0.0.{at}", 1)), "t"), 400),
      (draft_body([add("127.0.0.1", 1)], "t"), 400),
      ("\{\"changes\":[{change}]}", 400),
      ("\{\"title\":\"t\",\"changes\":[{change}],\"revision\":1}", 400),
    ]
    for (body, status) in cases {
      reply = admin.put(proposal, body)
      expect reply.status() == status
      expect status == 200 or reply.body == admin.post("/proposals", body).body
    }

    expect admin.get(proposal).int_at("revision") == 3
  })
}

test "of a correction and an approval at once, only one is made" {
  with_server(() => {
    (ann, bo) = two_engineers()
    proposal = draft(ann, [add("10.0.0.1", 10)])
    head_start = each(-20ms, 0ms, 20ms)
    replies = simulate(only: [], () => tasks.map_index(2, at => {
      wait(max(if at == 0 { -head_start } else { head_start }, 0ms))
      if at == 0 { approve(bo, proposal) } else { correct(ann, proposal, [add("10.0.0.2", 10)]) }
    }))

    (shown, current) = (bo.get(proposal), bo.get("/candidates"))
    if replies[0].status() == 200 {
      expect is_refused(replies[1], 409, "already_approved") and shown.int_at("revision") == 1
      expect current.text_at("candidate_set.candidates.0.address") == "10.0.0.1"
      expect current.json_at("candidate_set") == shown.json_at("after")
    } else {
      expect is_refused(replies[0], 409, "proposal_changed") and replies[1].int_at("revision") == 2
      expect shown.text_at("status") == "open" and current.int_at("version") == 0
    }
  })
}

test "corrections at once each get a revision, and a preview sees just one of them" {
  with_server(() => {
    admin = signed_in("admin")
    addresses = ["10.0.0.1", "10.0.0.2", "10.0.0.3"]
    proposal = draft(admin, [add(addresses[0], 10)])
    replies = simulate(only: [], () => tasks.map_index(3, at => {
      if at == 0 { return admin.get("{proposal}/preview") }
      correct(admin, proposal, [add(addresses[at], 10)], title: addresses[at])
    }))

    revisions = replies.map(reply => json.parse(reply.body).at("revision").opt_int() else 1)
    expect revisions[1..].sorted() == [2, 3]
    by_revision = if revisions[1] == 2 { [0, 1, 2] } else { [0, 2, 1] }
    expect replies[0].text_at("moves.0.new_rp") == addresses[by_revision[revisions[0] - 1]]
    (shown, last) = (admin.get(proposal), addresses[by_revision[2]])
    expect shown.int_at("revision") == 3 and shown.text_at("title") == last
    expect shown.json_at("changes") == "[{add(last, 10)}]"
    expect shown.text_at("after.candidates.0.address") == last
  })
}

test "whatever fails, a correction is saved whole or not at all, and a repeat counts once" {
  set_time_limit(5m)
  with_server(() => {
    admin = signed_in("admin")
    proposal = draft(admin, [add("10.0.0.1", 10)])
    keyed = admin.with_header("idempotency-key", "k")
    reply = simulate(() => correct(keyed, proposal, [add("10.0.0.2", 10)]))
    kill()
    start([])

    shown = admin.get(proposal)
    revision = shown.int_at("revision")
    expect revision == 2 or not (reply.end is :status(200))
    expect shown.text_at("title") == "CHG-{revision}"
    for field in ["changes.0.address", "after.candidates.0.address"] {
      expect shown.text_at(field) == "10.0.0.{revision}"
    }

    expect correct(keyed, proposal, [add("10.0.0.2", 10)]).body == `{"id":1,"revision":2}`
    expect admin.get(proposal).int_at("revision") == 2
  })
}
