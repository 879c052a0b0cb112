// A proposal's preview. downloads.tests covers its file.
import keys
import server/scenarios
import ./helpers {
  add, approve, correct, database_keys, draft, draft_tie, removal, set_hash_mask, signed_in,
  stored_rows, two_engineers, widening, with_faulty_draft, with_server,
}

with scenarios, Keys, keys.KeyChecks = database_keys()

test "a preview lists each range's old and new RP, with null for none" {
  with_server(() => {
    admin = signed_in("admin")
    proposal = draft(admin, [add("10.0.0.1", 10, "239.0.0.0/8")])
    expect admin.get("{proposal}/preview").body
      == `{"base_version":0,"moves":[{"first_group":"239.0.0.0","last_group":"239.255.255.255","old_rp":null,"new_rp":"10.0.0.1"}],"next":null}`
    expect admin.get("/proposals/99/preview").status() == 404
  })
}

test "a preview can be narrowed to some groups, and read a page at a time" {
  with_server(() => {
    (ann, bo) = two_engineers()
    preview = "{draft_tie(ann, bo)}/preview?groups=239.1.1.0/27"
    first = bo.get("{preview}&limit=1")
    expect first.json_at("moves")
      == `[{"first_group":"239.1.1.4","last_group":"239.1.1.11","old_rp":"10.0.0.1","new_rp":"10.0.0.2"}]`

    second = bo.get("{preview}&limit=1&from={first.text_at("next")}")
    expect second.text_at("moves.0.first_group") == "239.1.1.24"
    expect second.text_at("moves.0.last_group") == "239.1.1.31" and second.json_at("next") == "null"

    for bad in ["from=239.1.1.32", "from=239.1.0.255", "from=10.0.0.1", "limit=0", "limit=10001"] {
      expect bo.get("{preview}&{bad}").status() == 400
    }
  })
}

test "a change of the hash mask alone moves groups" {
  with_server(() => {
    (ann, bo) = two_engineers()
    expect approve(bo, draft_tie(ann, bo)).status() == 200
    proposal = draft(ann, [set_hash_mask(28)])
    expect bo.get("{proposal}/preview?groups=239.1.1.0/28").json_at("moves")
      == `[{"first_group":"239.1.1.4","last_group":"239.1.1.11","old_rp":"10.0.0.2","new_rp":"10.0.0.1"}]`
  })
}

test "a preview changes nothing, and reads the same after the approval" {
  with_server(() => {
    (ann, bo) = two_engineers()
    proposal = draft_tie(ann, bo)
    rows = stored_rows()
    preview = bo.get("{proposal}/preview")
    expect preview.int_at("moves.size") == 1_000
    expect stored_rows() == rows

    expect approve(bo, proposal).status() == 200
    expect bo.get("{proposal}/preview").body == preview.body
  })
}

test "a corrected proposal's preview and impact say which revision they're of" {
  with_faulty_draft((ann, bo) => {
    paths = ["/proposals/2/preview?limit=1", "/proposals/2/impact"]
    first = paths.map(path => bo.get(path).body)
    expect not first.any(body => body.contains("revision"))

    expect correct(ann, "/proposals/2", [removal]).status() == 200
    expect paths.map(path => bo.get(path).body)
      == first.map(body => body.replace(`"base_version":1,`, `"base_version":1,"revision":2,`))

    // A reader of several pages can tell that they don't belong together.
    next = bo.get(paths[0]).text_at("next")
    expect correct(ann, "/proposals/2", [removal, widening]).status() == 200
    expect bo.get("{paths[0]}&from={next}").int_at("revision") == 3
  })
}
