// The routes that show which services a proposal moves.
import csv
import error
import format
import json { Json }
import server/db
import server/http { Request, SignedIn }
import server/members_sql
import server/row
import server/sheets
import server/verbs { Verbs }
import ./desk { Basis, Listing, Proposal, Standing }
import ./downloads
import ./impact { Report, Survey }
import ./impact_sheet

pub fn add_routes(edit router: http.Router<Text>) {
  // An impact changes nothing.
  claim before http.Router.adds(_, route, _) { not route.writes }

  router.with(http.Options { cpu: 10s }, group => {
    group.read("GET /proposals/:id/impact", show)
    group.stream("GET /proposals/:id/impact.csv", download)
  })
}

// All of these are read at the same moment.
data Loaded { proposal: Proposal, standing: Standing, current_listing: Listing }

fn load(engineer: SignedIn<Text>, id: Int) -> Loaded {
  db.snapshot(tx => Loaded {
    proposal: desk.find_proposal(edit tx, engineer, id),
    standing: desk.standing_of(edit tx, engineer, id),
    current_listing: row.required(tx.one<Listing>("select * from {desk.listing(engineer)}")),
  })
}

// The list that the proposal's impact goes by.
fn Loaded.listing(self) -> read Listing {
  // A later list never reaches an approved proposal, and an old one never reaches any other.
  claim if @proposal.approver_id is not none { result == @proposal.listing }
  claim if @proposal.approver_id is none { result == @current_listing }

  if @proposal.approver_id is none { @current_listing } else { @proposal.listing }
}

spec fn Loaded.has_survey(self, surveyed: Survey) -> Bool {
  listed = @listing().services.value.value
  not listed.is_empty() and surveyed.is_of(@proposal.before.value, @proposal.after.value, listed)
}

fn Loaded.survey(self) -> Survey {
  claim if @listing().services.value.value.is_empty() {
    fails error.Error { status: 409, code: "no_services", .. }
  } else {
    succeeds and @has_survey(result)
  }

  listed = @listing().services.value.value

  // An empty report would read as "nothing moves".
  if listed.is_empty() {
    fail error.conflict("No services are listed for this proposal.", code: "no_services")
  }

  impact.survey(@proposal.before.value, @proposal.after.value, listed)
}

spec fn Loaded.unlisted_losses(self) -> Int {
  listed = @listing().services.value.value
  impact.unlisted_losses(@proposal.before.value, @proposal.after.value, listed)
}

fn Loaded.count_unlisted_lost(self) -> Int {
  claim result == @unlisted_losses()

  listed = @listing().services.value.value
  impact.count_unlisted_lost(@proposal.before.value, @proposal.after.value, listed)
}

data Impact is Json {
  basis: format.Flat<Basis>,
  services_version: Int,
  changed_by: Text?,
  unlisted_lost: Int,
  report: format.Flat<Report>,
}

fn show(engineer: SignedIn<Text>, request: Request, id: Int) -> Impact {
  // The reply counts this proposal's moves, and says which revision and list it went by.
  claim if succeeds {
    any load(_, loaded_id) returned loaded {
      loaded_id == id
        and result.basis.value.is_of(loaded.proposal.base_version, loaded.proposal.revision)
        and result.services_version == loaded.listing().services_version
        and result.unlisted_lost == loaded.unlisted_losses()
        and any surveyed: Survey {
          loaded.has_survey(surveyed) and result.report.value.counts(surveyed)
        }
    }
  }

  loaded = load(engineer, id)
  report = request.compute(() => loaded.survey().report())
  prove any Loaded.survey(_) returned surveyed {
    loaded.has_survey(surveyed) and report.counts(surveyed)
  }

  unlisted_lost = request.compute(() => loaded.count_unlisted_lost())
  prove any Loaded.count_unlisted_lost(_) returned counted {
    counted == unlisted_lost and counted == loaded.unlisted_losses()
  }

  listing = loaded.listing()
  Impact {
    basis: format.Flat(Basis.of(loaded.proposal.base_version, loaded.proposal.revision)),
    services_version: listing.services_version,
    changed_by: name_of(listing.services_author_id),
    unlisted_lost,
    report: format.Flat(report),
  }
}

// An account is never renamed or removed.
fn name_of(engineer_id: Text?) -> Text? {
  db.one<Text>("select name from {members_sql.member_names()} author where id = {engineer_id}")
}

// With long names the file can have over 200 MB, so it's sent a page at a time.
const rows_per_page = 1_000

fn download(engineer: SignedIn<Text>, edit out: http.Stream, request: Request, id: Int) {
  // The file has this proposal's moves, and is only begun if the proposal is approved or open.
  claim before send_file(_, sent) {
    any load(_, loaded_id) returned loaded { loaded_id == id and loaded.has_survey(sent) }
  }

  claim before http.Stream.send_with(_, _, _) {
    any load(_, _) returned loaded { not loaded.standing.is_stale() }
  }

  // Its name says which revision it holds.
  claim load.calls.size <= 1
  claim before http.Stream.send_with(_, response, _) {
    any sheets.download(named, _) returned file {
      identical(file, response) and any load(_, _) returned loaded {
        named == downloads.stem_of(id, loaded.proposal.revision) + "-impact.csv"
      }
    }
  }

  // Nothing else writes to it.
  claim never uses http.BodyWriter.add except [send_file]
  claim never uses http.BodyWriter.add_now

  // Everything is read here, so a download that's under way outlasts any later write.
  loaded = load(engineer, id)
  loaded.standing.refuse_if_stale()

  survey = request.compute(() => loaded.survey())
  prove any Loaded.survey(_) returned found { found == survey and loaded.has_survey(found) }
  prove loaded.has_survey(survey)
  name = impact_sheet.file_name(id, loaded.proposal.revision)
  file = sheets.download(name, csv.Writer.for_programs(','))
  out.send_with(file, to => send_file(edit to, survey))
}

fn send_file(edit to: http.BodyWriter, survey: Survey) {
  // No moves are sent to someone who has lost their session since the download began.
  claim before http.BodyWriter.add(_, sent) {
    sent == impact_sheet.header or last http.BodyWriter.still_signed_in returned :yes
  }

  lines = survey.lines()
  to.add(impact_sheet.header)
  for page in lines.chunks(rows_per_page) {
    downloads.add_if_signed_in(edit to, impact_sheet.rows(page))
  }
}
