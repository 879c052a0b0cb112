// What an approver has to give: a revision, a version of the list, and the outages that they
// accept.
import keys
import tasks
import server/scenarios { kill, start }
import ./helpers {
  add, affected, approve, correct, database_keys, draft, draft_drain, draft_removal,
  expect_impact_file, expect_no_stale_file, giving, is_outage, is_refused, narrow_tv, put_services,
  removal, service, set_hash_mask, set_priority, set_ranges, stored_rows, two_engineers,
  wide_tv_and_radio, widening, with_backup, with_faulty_draft, with_half_of_tv_cut, with_server,
}

with scenarios, Keys, keys.KeyChecks = database_keys()

test "an approval's other refusals come before those for its body" {
  with_server(() => {
    (ann, bo) = two_engineers()
    (stale, approved) = (draft(ann, [add("10.0.0.1", 1)]), draft(ann, [add("10.0.0.2", 1)]))
    expect approve(bo, approved, "\{}").status() == 200
    open = draft(ann, [set_priority("10.0.0.2", 2)])

    cases = [
      (`{"services_version":7}`, 409),
      (`{"revision":7}`, 409),
      (`{"revision":"1"}`, 400),
      (`{"services_version":"0"}`, 400),
      (`{"service_version":7}`, 400),
      ("yes", 400),
    ]
    for (terms, status) in cases {
      expect approve(bo, "/proposals/99", terms).status() == 404
      expect is_refused(approve(bo, approved, terms), 409, "already_approved")
      expect is_refused(approve(ann, open, terms), 403, "own_proposal")
      expect is_refused(approve(bo, stale, terms), 409, "stale")
      expect approve(bo, open, terms).status() == status
    }

    expect approve(bo, open, giving(services_version: 0)).status() == 200
  })
}

test "an approval is refused for each missing term in turn, though nothing differs but the numbers" {
  with_half_of_tv_cut((ann, bo, _) => {
    rival = draft(bo, [set_hash_mask(28)])
    expect put_services(ann, 1, [narrow_tv]).body == `{"version":2}`
    same_change = ann.get("/proposals/2").json_at("changes.0")
    expect correct(ann, "/proposals/2", [same_change]).int_at("revision") == 2

    refusals: List<(Text, Str)> = [
      ("\{}", "services_changed"),
      (giving(services_version: 2), "outage"),
      (giving(services_version: 2, accept_outage: ["tv"]), "proposal_changed"),
    ]
    for (terms, code) in refusals {
      expect is_refused(approve(bo, "/proposals/2", terms), 409, code)
    }

    every_term = giving(revision: 2, services_version: 2, accept_outage: ["tv"])
    reply = approve(bo, "/proposals/2", every_term)
    expect reply.status() == 200 and reply.body == `{"version":2}`
    expect bo.get("/proposals/2").json_at("accepted_outage") == `["tv"]`
    expect bo.get(rival).text_at("status") == "stale"
  })
}

test "terms in an approval's URL are ignored" {
  with_faulty_draft((ann, bo) => {
    expect put_services(ann, 1, []).status() == 200
    refusal = bo.post("/proposals/2/approve?services_version=2", "")
    expect is_refused(refusal, 409, "services_changed")
  })
}

// ## revision

test "an approval that gives a revision is refused unless it's the proposal's" {
  with_server(() => {
    (ann, bo) = two_engineers()
    proposal = draft(ann, [add("10.0.0.1", 10)])
    rows = stored_rows()
    for revision in [-1, 0, 2] {
      expect is_refused(approve(bo, proposal, giving(revision: revision)), 409, "proposal_changed")
    }

    expect stored_rows() == rows
    expect approve(bo, proposal, giving(revision: 1)).body == `{"version":1}`
  })
}

test "an approval never applies a correction that came after the review" {
  with_faulty_draft((ann, bo) => {
    expect correct(ann, "/proposals/2", [removal]).status() == 200
    expect is_outage(approve(bo, "/proposals/2", giving(revision: 2)), "tv")
    expect correct(ann, "/proposals/2", [removal, widening]).status() == 200
    rows = stored_rows()
    for terms in [
      "",
      "\{}",
      `{"revision":null}`,
      giving(accept_outage: ["tv"]),
      giving(revision: 1),
      giving(revision: 2),
    ] {
      expect is_refused(approve(bo, "/proposals/2", terms), 409, "proposal_changed")
    }

    expect is_refused(approve(ann, "/proposals/2", giving(revision: 3)), 403, "own_proposal")
    expect stored_rows() == rows

    expect approve(bo, "/proposals/2", giving(revision: 3)).body == `{"version":2}`
    shown = bo.get("/proposals/2")
    expect shown.int_at("revision") == 3 and shown.json_at("accepted_outage") == "[]"
    expect bo.get("/candidates").json_at("candidate_set") == shown.json_at("after")
    expect is_refused(correct(ann, "/proposals/2", [removal]), 409, "already_approved")
  })
}

// ## services_version

test "an approval that gives a version of the list is refused unless it's current" {
  with_server(() => {
    (ann, bo) = two_engineers()
    proposal = draft_drain(ann, bo)
    expect put_services(bo, 1, with_backup()).status() == 200
    rows = stored_rows()
    for version in [0, 1, 3] {
      refusal = approve(bo, proposal, giving(services_version: version))
      expect is_refused(refusal, 409, "services_changed")
    }

    expect stored_rows() == rows
    expect approve(bo, proposal, giving(services_version: 2)).body == `{"version":2}`
  })
}

test "an outage can't be approved unseen by emptying or widening the list" {
  with_faulty_draft((ann, bo) => {
    expect is_outage(approve(bo, "/proposals/2"), "tv")
    wider: List<Text> = [service("tv", ["232.1.0.0/16"])]
    expect put_services(ann, 1, wider[..each(0, 1)]).status() == 200
    rows = stored_rows()
    for terms in [giving(accept_outage: ["tv"]), "", "\{}", `{"services_version":null}`] {
      refusal = approve(bo, "/proposals/2", terms)
      expect is_refused(refusal, 409, "services_changed")
      expect refusal.text_at("error").contains("services_version")
    }

    expect stored_rows() == rows
    reviewed = giving(services_version: 2, accept_outage: ["tv"])
    expect approve(bo, "/proposals/2", reviewed).status() == 200
  })
}

test "a later list's version is needed to accept an outage, and still after a correction" {
  with_faulty_draft((ann, bo) => {
    expect put_services(ann, 1, wide_tv_and_radio()).status() == 200
    unversioned = approve(bo, "/proposals/2", giving(accept_outage: ["radio", "tv"]))
    expect is_refused(unversioned, 409, "services_changed")
    expect is_outage(approve(bo, "/proposals/2", giving(services_version: 2)), "radio")
    expect bo.get("/proposals/2").text_at("status") == "open"

    expect correct(ann, "/proposals/2", [set_priority("10.0.0.1", 30)]).status() == 200
    kill()
    start([])
    expect is_refused(approve(bo, "/proposals/2", giving(revision: 2)), 409, "services_changed")
    expect approve(bo, "/proposals/2", giving(revision: 2, services_version: 2)).status() == 200
  })
}

test "an approval that races a new list is wholly under the old list or the new one" {
  with_server(() => {
    (ann, bo) = two_engineers()
    tv = service("tv", ["239.0.0.1"])
    expect put_services(ann, 0, [tv]).status() == 200
    proposal = draft_removal(ann, bo)
    replies = simulate(only: [], () => tasks.map_index(3, at => match at {
      0 => approve(bo, proposal, giving(accept_outage: ["tv"]))
      1 => put_services(ann, 1, [tv, service("feeds", ["239.0.0.2"])])
      else => ann.get("{proposal}/impact")
    }))

    expect replies[1].status() == 200
    expect replies[2].int_at("services.size") == replies[2].int_at("services_version")
    (shown, impact) = (bo.get(proposal), bo.get("{proposal}/impact"))
    if replies[0].status() == 200 {
      expect shown.json_at("accepted_outage") == `["tv"]` and impact.body == replies[2].body
      expect impact.int_at("services_version") == 1
    } else {
      expect is_refused(replies[0], 409, "services_changed") and shown.text_at("status") == "open"
      expect impact.int_at("services_version") == 2
    }
  })
}

// ## accept_outage

test "an outage is approved only if each service that it hits is named" {
  with_server(() => {
    (ann, bo) = two_engineers()
    expect approve(bo, draft_drain(ann, bo)).status() == 200
    narrowing = set_ranges("10.0.0.2", ["239.1.0.0/29", "239.1.0.16/28", "232.0.0.0/8"])
    (outage, rival) = (draft(ann, [removal, narrowing]), draft(ann, [set_priority("10.0.0.2", 30)]))

    impact = bo.get("{outage}/impact")
    expect impact.int_at("groups") == 18 and impact.int_at("moved") == 18
    totals = [
      `{"old_rp":null,"new_rp":"10.0.0.2","groups":1}`,
      `{"old_rp":"10.0.0.1","new_rp":null,"groups":8}`,
      `{"old_rp":"10.0.0.1","new_rp":"10.0.0.2","groups":9}`,
    ]
    expect impact.json_at("totals") == "[{totals.join(",")}]"
    hit = [
      affected("feeds", "Trading, London", 16, 16, 8),
      affected("paging", "Voice", 1, 1, 0),
      affected("tv", "Video", 9, 9, 8),
    ]
    expect impact.json_at("services") == "[{hit.join(",")}]"
    expect_impact_file(bo, 3, [
      `feeds,"Trading, London",239.1.0.0,239.1.0.7,10.0.0.1,10.0.0.2`,
      `feeds,"Trading, London",239.1.0.8,239.1.0.15,10.0.0.1,none`,
      "paging,Voice,239.1.0.16,239.1.0.16,10.0.0.1,10.0.0.2",
      "tv,Video,232.1.1.1,232.1.1.1,none,10.0.0.2",
      "tv,Video,239.1.0.8,239.1.0.15,10.0.0.1,none",
    ])

    rows = stored_rows()
    expect is_refused(approve(ann, outage), 403, "own_proposal")
    expect is_refused(approve(bo, outage, giving(services_version: 0)), 409, "services_changed")
    for nothing in [
      "",
      "\{}",
      `{"accept_outage":[]}`,
      `{"services_version":null,"accept_outage":null}`,
    ] {
      expect is_outage(approve(bo, outage, nothing), "feeds")
    }

    expect is_outage(approve(bo, outage, giving(accept_outage: ["feeds"])), "tv")
    expect is_outage(
      approve(bo, outage, giving(accept_outage: ["tv", "tv", "Feeds", "", "\u{0}"])),
      "feeds",
    )
    expect stored_rows() == rows and bo.get("/candidates").int_at("version") == 2
    expect bo.get(outage).text_at("status") == "open"
      and not bo.get(outage).contains("accepted_outage")

    expect approve(bo, outage, giving(accept_outage: ["tv", "paging", "feeds", "radio"])).status()
      == 200
    expect bo.get(outage).json_at("accepted_outage") == `["feeds","tv"]`
    for id in [1, 2] {
      expect bo.get("/proposals/{id}").json_at("accepted_outage") == "[]"
    }

    expect bo.get("{rival}/impact").body
      .ends_with(`"groups":18,"moved":0,"totals":[],"services":[]}`)
    expect_no_stale_file(bo.get("{rival}/impact.csv"))
  })
}

test "an outage names a service just as it's spelled" {
  with_server(() => {
    (ann, bo) = two_engineers()
    proposal = draft_removal(ann, bo)
    names = ["NULL", `a "b", \c {service}`, "📺".repeat(100)]
    expect put_services(ann, 0, names.map(name => service(name, ["239.0.0.1"]))).status() == 200
    for at, name in names {
      expect is_outage(
        approve(bo, proposal, giving(services_version: 1, accept_outage: names[..at])),
        name,
      )
    }

    expect approve(bo, proposal, giving(services_version: 1, accept_outage: names)).status() == 200
    for at, name in names {
      expect bo.get(proposal).text_at("accepted_outage.{at}") == name
    }
  })
}
