// A proposal's impact on the services, as a report and as a file.
import keys
import server/scenarios { kill, start }
import ./helpers {
  add, affected, approve, correct, database_keys, disable, draft, draft_drain, expect_impact_file,
  expect_no_impact, expect_no_stale_file, giving, is_refused, put_services, service, set_priority,
  set_ranges, signed_in, stored_rows, three_services, two_engineers, wide_tv_and_radio, with_backup,
  with_faulty_draft, with_half_of_tv_cut, with_server,
}

with scenarios, Keys, keys.KeyChecks = database_keys()

test "an impact counts the groups in use that move, and each service's" {
  with_server(() => {
    (ann, bo) = two_engineers()
    proposal = draft_drain(ann, bo)
    rows = stored_rows()
    expect bo.get("{proposal}/impact").body
      == [
        `{"base_version":1,"services_version":1,"changed_by":"ann","unlisted_lost":0,`,
        `"groups":18,"moved":8,`,
        `"totals":[{"old_rp":"10.0.0.2","new_rp":"10.0.0.1","groups":8}],"services":[`,
        `{"name":"feeds","owner":"Trading, London","groups":16,"moved":8,"lost":0},`,
        `{"name":"tv","owner":"Video","groups":9,"moved":4,"lost":0}]}`,
      ].join("")
    expect_impact_file(bo, 2, [
      `feeds,"Trading, London",239.1.0.4,239.1.0.11,10.0.0.2,10.0.0.1`,
      "tv,Video,239.1.0.8,239.1.0.11,10.0.0.2,10.0.0.1",
    ])
    expect stored_rows() == rows
  })
}

test "an impact's file quotes names, and has just its header if nothing in use moves" {
  with_server(() => {
    admin = signed_in("admin")
    expect put_services(admin, 0, [service(`a,"b"`, ["239.0.0.0/14"], owner: "é")]).status() == 200
    for range in ["239.0.0.0/8", "232.0.0.0/8"] { _ = draft(admin, [add("10.0.0.1", 10, range)]) }
    expect_impact_file(admin, 1, [`"a,""b""",é,239.0.0.0,239.3.255.255,none,10.0.0.1`])
    expect_impact_file(admin, 2, [])
  })
}

// The CSV writer would quote this name if its row were written a cell at a time.
test "an impact's file has no quotes where none are needed" {
  with_server(() => {
    admin = signed_in("admin")
    expect put_services(admin, 0, [service(`\.`, ["239.0.0.1"])]).status() == 200
    _ = draft(admin, [add("10.0.0.1", 10)])
    expect_impact_file(admin, 1, [`\.,NOC,239.0.0.1,239.0.0.1,none,10.0.0.1`])
  })
}

// ## Which list it goes by

test "a proposal has no impact to show while its list of services is empty" {
  with_server(() => {
    (ann, bo) = two_engineers()
    first = draft(ann, [add("10.0.0.1", 10, "239.0.0.0/8"), add("10.0.0.2", 10, "239.0.0.0/8")])
    expect_no_impact(bo, first)
    expect approve(bo, first).status() == 200
    expect put_services(ann, 0, three_services()).status() == 200
    expect_no_impact(bo, first)

    second = draft(ann, [set_priority("10.0.0.2", 20)])
    expect bo.get("{second}/impact").status() == 200
    expect put_services(ann, 1, []).status() == 200
    expect_no_impact(bo, second)
    for part in ["impact", "impact.csv"] { expect bo.get("/proposals/99/{part}").status() == 404 }

    expect approve(bo, draft(ann, [set_priority("10.0.0.2", 30)])).status() == 200
    expect is_refused(bo.get("{second}/impact"), 409, "no_services")
    expect_no_stale_file(bo.get("{second}/impact.csv"))
  })
}

test "an open proposal's impact follows the list, and an approved one's never changes" {
  with_server(() => {
    (ann, bo) = two_engineers()
    proposal = draft_drain(ann, bo)
    expect put_services(bo, 1, with_backup()).status() == 200
    expect bo.get(proposal).text_at("status") == "open"
    impact = bo.get("{proposal}/impact")
    expect impact.int_at("services_version") == 2 and impact.text_at("changed_by") == "bo"
    expect impact.int_at("groups") == 19 and impact.int_at("moved") == 9
    expect impact.json_at("services.0") == affected("backup", "Storage", 1, 1, 0)
    rows = [
      "backup,Storage,239.1.0.20,239.1.0.20,10.0.0.2,10.0.0.1",
      `feeds,"Trading, London",239.1.0.4,239.1.0.11,10.0.0.2,10.0.0.1`,
      "tv,Video,239.1.0.8,239.1.0.11,10.0.0.2,10.0.0.1",
    ]
    expect_impact_file(bo, 2, rows)

    expect approve(bo, proposal, giving(services_version: 2)).status() == 200
    expect put_services(ann, 2, three_services()).body == `{"version":3}`
    expect ann.get("{proposal}/impact").body == impact.body
    expect_impact_file(ann, 2, rows)

    expect approve(bo, draft(ann, [set_priority("10.0.0.2", 1)])).status() == 200
    expect disable(signed_in("admin"), "bo").status() == 204
    expect put_services(ann, 3, []).status() == 200
    kill()
    start([])
    expect ann.get("{proposal}/impact").body == impact.body
    expect_impact_file(ann, 2, rows)
  })
}

test "a stale proposal's impact uses its own sets and the current list" {
  with_server(() => {
    (ann, bo) = two_engineers()
    proposal = draft_drain(ann, bo)
    expect approve(bo, draft(ann, [set_priority("10.0.0.1", 20)])).status() == 200
    expect put_services(bo, 1, with_backup()).status() == 200
    impact = bo.get("{proposal}/impact")
    expect impact.int_at("base_version") == 1 and impact.int_at("services_version") == 2
    expect impact.int_at("groups") == 19 and impact.int_at("moved") == 9
    expect_no_stale_file(bo.get("{proposal}/impact.csv"))
  })
}

// ## Groups that aren't listed

test "an impact counts the groups that lose their RP and aren't listed, which stop no approval" {
  with_server(() => {
    (ann, bo) = two_engineers()
    expect approve(bo, draft(ann, [add("10.0.0.1", 10)])).status() == 200
    expect put_services(ann, 0, [service("tv", ["232.1.1.1"])]).status() == 200
    cut = draft(ann, [set_ranges("10.0.0.1", ["232.0.0.0/8"])])
    impact = bo.get("{cut}/impact")
    expect impact.int_at("moved") == 0 and impact.int_at("unlisted_lost") == 251_658_240
    expect_impact_file(bo, 2, [])

    expect approve(bo, cut).status() == 200
    expect bo.get(cut).json_at("accepted_outage") == "[]"
    expect put_services(ann, 1, [service("paging", ["225.0.0.1"])]).status() == 200
    expect bo.get("{cut}/impact").body == impact.body
  })
}

test "groups that gain an RP offset none of those that lose one" {
  with_half_of_tv_cut((_, bo, _) => {
    impact = bo.get("/proposals/2/impact")
    expect impact.json_at("services") == "[{affected("tv", "Video", 4, 2, 2)}]"
    expect impact.int_at("unlisted_lost") == 16_777_212
    expect_impact_file(bo, 2, ["tv,Video,232.1.1.2,232.1.1.3,10.0.0.1,none"])
  })
}

test "the count of unlisted losses follows the list and the revision" {
  with_faulty_draft((ann, bo) => {
    expect bo.get("/proposals/2/impact").int_at("unlisted_lost") == 251_658_239
    expect put_services(ann, 1, wide_tv_and_radio()).status() == 200
    expect bo.get("/proposals/2/impact").int_at("unlisted_lost") == 251_592_704

    expect correct(ann, "/proposals/2", [set_priority("10.0.0.1", 30)]).status() == 200
    expect bo.get("/proposals/2/impact").int_at("unlisted_lost") == 0
    expect approve(bo, "/proposals/2", giving(revision: 2, services_version: 2)).status() == 200

    // The list is now older than the draft, so the approval needs no version.
    cut = draft(ann, [set_ranges("10.0.0.1", ["232.0.0.0/8"])])
    impact = bo.get("{cut}/impact")
    expect impact.int_at("groups") == 65_544 and impact.int_at("moved") == 0
    expect impact.int_at("unlisted_lost") == 234_881_024
    expect approve(bo, cut).status() == 200
  })
}
