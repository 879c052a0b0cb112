// The routes that show which services a proposal moves.
import csv
import error
import format
import json { Json }
import server/db
import server/http { Request, SignedIn }
import server/members_sql
import server/row
import server/sheets
import server/verbs { Verbs }
import ./desk { Listing, Proposal }
import ./impact { Line, Report, Survey }
import ./move_sheet
import ./previews

pub fn add_routes(edit router: http.Router<Text>) {
  // An impact changes nothing.
  claim before http.Router.adds(_, route, _) { not route.writes }

  router.with(http.Options { cpu: 10s }, group => {
    group.read("GET /proposals/:id/impact", show)
    group.stream("GET /proposals/:id/impact.csv", download)
  })
}

// A proposal, with the set's version and the list of services as they were at the same moment.
data Loaded { proposal: Proposal, current_version: Int, current_listing: Listing }

fn load(engineer: SignedIn<Text>, id: Int) -> Loaded {
  db.snapshot(tx => Loaded {
    proposal: error.found(
      tx.one<Proposal>("select * from {desk.proposals(engineer)} where id = {id}")
    ),
    current_version: row.required(tx.one<Int>("select version from {desk.current(engineer)}")),
    current_listing: row.required(tx.one<Listing>("select * from {desk.listing(engineer)}")),
  })
}

// The list that the proposal's impact goes by.
fn Loaded.listing(self) -> read Listing {
  if @proposal.approver_id is none { @current_listing } else { @proposal.listing }
}

fn Loaded.survey(self) -> Survey {
  listed = @listing().services.value.value

  // An empty report would read as "nothing moves".
  if listed.is_empty() {
    fail error.conflict("No services are listed for this proposal.", code: "no_services")
  }

  impact.survey(@proposal.before.value, @proposal.after.value, listed)
}

data Impact is Json {
  base_version: Int,
  services_version: Int,
  changed_by: Text?,
  report: format.Flat<Report>,
}

fn show(engineer: SignedIn<Text>, request: Request, id: Int) -> Impact {
  loaded = load(engineer, id)
  report = request.compute(() => loaded.survey().report())
  listing = loaded.listing()
  Impact {
    base_version: loaded.proposal.base_version,
    services_version: listing.services_version,
    changed_by: name_of(listing.services_author_id),
    report: format.Flat(report),
  }
}

// An account is never renamed or removed.
fn name_of(engineer_id: Text?) -> Text? {
  db.one<Text>("select name from {members_sql.member_names()} author where id = {engineer_id}")
}

// With long names the file can have over 200 MB, so it's sent a page at a time.
const rows_per_page = 1_000

fn download(engineer: SignedIn<Text>, edit out: http.Stream, request: Request, id: Int) {
  // Everything is read here, so a download that's under way outlasts an approval or a new list.
  loaded = load(engineer, id)
  proposal = loaded.proposal
  if desk.status_of(proposal.approver_id, proposal.base_version, loaded.current_version) is :stale {
    fail desk.stale_error()
  }

  survey = request.compute(() => loaded.survey())
  file = sheets.download("proposal-{id}-impact.csv", csv.Writer.for_programs(','))
  out.send_with(file, to => send_file(edit to, survey.lines()))
}

fn send_file(edit to: http.BodyWriter, lines: [Line]) {
  to.add(move_sheet.impact_header)
  for page in lines.chunks(rows_per_page) {
    previews.add_if_signed_in(edit to, move_sheet.impact_rows(page))
  }
}
