// moves.csv, and what both files have in common. impacts.tests covers the rows of impact.csv.
import json
import keys
import tasks
import server/scenarios { TestClient, set_peer, wait }
import ./helpers {
  add, approve, correct, csv_header, database_keys, deploy_main_and_backup, disable, draft,
  draft_tie, expect_file, expect_named, expect_no_stale_file, giving, put_services, service,
  set_priority, signed_in, two_engineers, with_faulty_draft, with_half_of_tv_cut, with_server,
}

with scenarios, Keys, keys.KeyChecks = database_keys()

test "the moves download as CSV" {
  with_server(() => {
    admin = signed_in("admin")
    proposal = draft(admin, [add("10.0.0.1", 10, "239.0.0.0/8")])
    file = admin.get("{proposal}/moves.csv")
    expect file.header("content-type") == "text/csv; charset=utf-8"
    expect file.header("content-disposition").contains("proposal-1-moves.csv")
    expect file.body == "{csv_header}239.0.0.0,239.255.255.255,none,10.0.0.1\r\n"
    expect admin.get("{proposal}/moves.csv?groups=238.0.0.0/8").body == csv_header
    expect admin.get("/proposals/99/moves.csv").status() == 404
  })
}

test "a download of several pages has the same moves as the preview" {
  with_server(() => {
    (ann, bo) = two_engineers()
    proposal = draft_tie(ann, bo)
    var expected = "{csv_header}", next: Text? = "239.0.0.0"
    while next is some(from) {
      page =
        json.parse(bo.get("{proposal}/preview?groups=239.0.0.0/14&limit=7000&from={from}").body)
      for move in page.at("moves").items() {
        cells = ["first_group", "last_group", "old_rp", "new_rp"].map(name => move.at(name).text())
        expected.add("{cells.join(",")}\r\n")
      }

      next = page.at("next").opt_text()
    }

    expect expected.lines().size > 10_001
    expect bo.get("{proposal}/moves.csv?groups=239.0.0.0/14").body == expected
  })
}

// ## Names

// Proposal 2 moves 239.0.0.0/8 to the backup.
fn draft_move_of_239(ann: TestClient, bo: TestClient) {
  deploy_main_and_backup(ann, bo)
  expect draft(ann, [set_priority("10.0.0.2", 5)]) == "/proposals/2"
}

test "a download's name says which groups it covers" {
  with_server(() => {
    (ann, bo) = two_engineers()
    draft_move_of_239(ann, bo)
    every_move = "239.0.0.0,239.255.255.255,10.0.0.1,10.0.0.2\r\n"
    one_move = "239.1.1.1,239.1.1.1,10.0.0.1,10.0.0.2\r\n"
    cases = [
      ("", "proposal-2-moves.csv", every_move),
      ("?groups=224.0.0.0/4", "proposal-2-moves.csv", every_move),
      ("?groups=232.0.0.0/8", "proposal-2-moves-only-232.0.0.0_8.csv", ""),
      ("?groups=239.1.1.1", "proposal-2-moves-only-239.1.1.1_32.csv", one_move),
      // These start or end where all of the groups do, and the second happens to have every move.
      ("?groups=224.0.0.0/5", "proposal-2-moves-only-224.0.0.0_5.csv", ""),
      ("?groups=232.0.0.0%2F5", "proposal-2-moves-only-232.0.0.0_5.csv", every_move),
      // What narrows a preview's page doesn't narrow a file.
      ("?from=239.1.1.1&limit=1", "proposal-2-moves.csv", every_move),
    ]
    for (query, name, rows) in cases {
      expect_file(bo.get("/proposals/2/moves.csv{query}"), name, rows)
    }
  })
}

test "a corrected proposal's files say which revision they're of" {
  with_faulty_draft((ann, bo) => {
    files = [
      ("moves.csv", "moves.csv"),
      ("moves.csv?groups=239.1.0.0/16", "moves-only-239.1.0.0_16.csv"),
      ("impact.csv", "impact.csv"),
    ]
    for stem in ["proposal-2", "proposal-2-revision-2", "proposal-2-revision-3"] {
      for (path, ending) in files {
        expect_named(bo.get("/proposals/2/{path}"), "{stem}-{ending}")
      }

      expect correct(ann, "/proposals/2", [set_priority("10.0.0.1", 30)]).status() == 200
    }

    expect approve(bo, "/proposals/2", giving(revision: 4)).status() == 200
    for (path, ending) in files {
      expect_named(bo.get("/proposals/2/{path}"), "proposal-2-revision-4-{ending}")
    }

    row = "239.0.0.0,239.255.255.255,10.0.0.1,10.0.0.2\r\n"
    expect_file(bo.get("/proposals/2/moves.csv"), "proposal-2-revision-4-moves.csv", row)
  })
}

// ## Stale proposals

test "a stale proposal can be previewed but not downloaded, and an approved one still downloads" {
  with_server(() => {
    (ann, bo) = two_engineers()
    draft_move_of_239(ann, bo)
    expect approve(bo, draft(ann, [set_priority("10.0.0.1", 1)])).status() == 200
    for query in ["", "?groups=239.0.0.0/8", "?groups=232.0.0.0/8"] {
      expect_no_stale_file(bo.get("/proposals/2/moves.csv{query}"))
    }

    expect bo.call("HEAD", "/proposals/2/moves.csv", "").status() == 409
    expect bo.get("/proposals/2/preview").json_at("moves")
      == `[{"first_group":"239.0.0.0","last_group":"239.255.255.255","old_rp":"10.0.0.1","new_rp":"10.0.0.2"}]`

    row = "224.0.0.0,239.255.255.255,none,10.0.0.1\r\n"
    expect_file(bo.get("/proposals/1/moves.csv"), "proposal-1-moves.csv", row)
  })
}

test "a download's groups are checked before its proposal's status" {
  with_half_of_tv_cut((ann, bo, di) => {
    file = "{draft(di, [set_priority("10.0.0.1", 5)])}/moves.csv"
    expect disable(ann, "di").status() == 204
    refusal = bo.get("{file}?groups=10.0.0.0/8")
    expect refusal.status() == 400 and refusal.text_at("field") == "groups"
    expect_no_stale_file(bo.get("{file}?groups=239.0.0.0/8"))
  })
}

test "a download that races its proposal's approval is never taken for stale" {
  with_server(() => {
    (ann, bo) = two_engineers()
    proposal = draft(ann, [add("10.0.0.1", 10)])
    replies = simulate(only: [], () => tasks.map_index(2, at => {
      if at == 0 { approve(bo, proposal) } else { ann.get("{proposal}/moves.csv") }
    }))

    expect replies[0].status() == 200
    expect_file(replies[1], "proposal-1-moves.csv", "224.0.0.0,239.255.255.255,none,10.0.0.1\r\n")
  })
}

// ## A download that's under way

// Returns a proposal whose impact's file has many pages, with rows that are long.
fn draft_wide_tie(ann: TestClient, bo: TestClient) -> Text {
  listed = [service("n".repeat(100), ["239.0.0.0/14"], owner: "o".repeat(100))]
  expect put_services(ann, 0, listed).status() == 200
  draft_tie(ann, bo)
}

test "a download that's under way runs to its end when its proposal goes stale" {
  with_server(() => {
    (ann, bo) = two_engineers()
    path = "{draft_tie(ann, bo)}/moves.csv?groups=239.0.0.0/11"
    rival = draft(ann, [set_priority("10.0.0.1", 1)])
    whole = bo.get(path)

    ((file, ended_at), approved_at) = tasks.all(
      () => (bo.get(path), Clock.now()),
      () => {
        wait(50ms)
        expect approve(bo, rival).status() == 200
        Clock.now()
      },
    )
    expect approved_at < ended_at
    expect file.status() == 200 and file.body == whole.body
    expect_no_stale_file(bo.get(path))
  })
}

test "a download that's under way keeps to its revision when the proposal is corrected" {
  with_server(() => {
    (ann, bo) = two_engineers()
    proposal = draft_wide_tie(ann, bo)
    (part, ending) = each(
      ("moves.csv?groups=239.0.0.0/11", "moves-only-239.0.0.0_11.csv"),
      ("impact.csv", "impact.csv"),
    )
    path = "{proposal}/{part}"
    whole = bo.get(path)
    ((file, ended_at), corrected_at) = tasks.all(
      () => (bo.get(path), Clock.now()),
      () => {
        wait(50ms)
        expect correct(ann, proposal, [set_priority("10.0.0.2", 30)]).status() == 200
        Clock.now()
      },
    )
    expect corrected_at < ended_at
    expect file.status() == 200 and file.body == whole.body
    expect_named(file, "proposal-2-{ending}")

    later = bo.get(path)
    expect later.body.lines().size == 1
    expect_named(later, "proposal-2-revision-2-{ending}")
  })
}

test "an impact's file that's under way outlasts a new list and another's approval" {
  with_server(() => {
    (ann, bo) = two_engineers()
    proposal = draft_wide_tie(ann, bo)
    rival = draft(ann, [set_priority("10.0.0.1", 1)])
    moves = bo.get("{proposal}/moves.csv?groups=239.0.0.0/14").body
    ((file, ended_at), approved_at) = tasks.all(
      () => (bo.get("{proposal}/impact.csv"), Clock.now()),
      () => {
        wait(50ms)
        expect put_services(ann, 1, []).status() == 200
        expect approve(bo, rival, giving(services_version: 2)).status() == 200
        Clock.now()
      },
    )
    expect approved_at < ended_at and file.status() == 200

    labels = "{"n".repeat(100)},{"o".repeat(100)},"
    expect file.body.replace(labels, "") == "service,owner,{moves}"
  })
}

// The download is whole if it's left alone, and breaks off partway if `interrupt` is called.
fn expect_broken_off(engineer: TestClient, path: Str, interrupt: concurrent fn()) {
  whole = engineer.get(path)
  expect whole.status() == 200

  (broken, _) = tasks.all(
    () => engineer.get(path),
    () => {
      wait(50ms)
      interrupt()
    },
  )
  expect broken.end is :truncated
  expect 0 < broken.body.size < whole.body.size and whole.body.starts_with(broken.body)
}

test "a download that loses the database partway doesn't look whole" {
  with_server(() => {
    (ann, bo) = two_engineers()
    path = "{draft_tie(ann, bo)}/moves.csv?groups=239.0.0.0/11"
    expect_broken_off(bo, path, () => set_peer("sql", :down))
  })
}

test "a download breaks off when its engineer is disabled" {
  with_server(() => {
    (ann, bo) = two_engineers()
    admin = signed_in("admin")
    expect_broken_off(bo, "{draft_tie(ann, bo)}/moves.csv?groups=239.0.0.0/11", () => {
      expect disable(admin, "bo").status() == 204
    })
  })
}

test "an impact's file breaks off when its engineer is disabled" {
  with_server(() => {
    (ann, bo) = two_engineers()
    admin = signed_in("admin")
    expect_broken_off(bo, "{draft_wide_tie(ann, bo)}/impact.csv", () => {
      expect disable(admin, "bo").status() == 204
    })
  })
}
