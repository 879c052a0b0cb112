// The routes for the candidate set and for proposals.
import error
import format
import json { AsText, Json }
import sql { Row }
import server/db { Page, Tx }
import server/http { Created, SignedIn }
import server/members_sql
import server/owned
import server/row
import server/verbs { Verbs }
import ./changes { Change }
import ./desk { ChangeList, Current, Status, Terms }
import ./selection { CandidateSet }

pub fn add_routes(edit router: http.Router<Text>) {
  router.read("GET /candidates", show_candidates)
  router.query("GET /proposals", list)
  router.query("GET /proposals/:id", show)

  // An approval may name every service, with each character escaped, and looks at all of their
  // groups.
  router.with(
    http.Options { max_body: 1 << 21, cpu: 10s, accepts_null_as_empty: true },
    group => group.change("POST /proposals/:id/approve", approve),
  )

  // One proposal may bring in a whole set of the largest size.
  router.with(http.Options { max_body: 1 << 19 }, group => {
    group.change("POST /proposals", draft)
    group.change("PUT /proposals/:id", correct)
  })
}

fn show_candidates(engineer: SignedIn<Text>) -> Current {
  row.required(db.one<Current>("select version, candidate_set from {desk.current(engineer)}"))
}

type Title = Text where 1 <= it.char_count() <= 200, "must have 1 to 200 characters"
type Changes = List<Change> where 1 <= it.size <= 250, "must have 1 to 250 changes"

data Draft is Json { title: Title, changes: Changes }
data Drafted is Json { id: Int }

fn draft(author: SignedIn<Text>, edit tx: Tx, new: Draft) -> Created<Drafted> {
  Created(Drafted { id: desk.draft(edit tx, author, new.title, new.changes) })
}

data Corrected is Json { id: Int, revision: Int }

fn correct(author: SignedIn<Text>, edit tx: Tx, id: Int, sent: http.Later<Draft>) -> Corrected {
  // An unknown id gets 404, whatever the body is.
  _ = error.found(tx.one<Int>("select id from {desk.proposals(author)} where id = {id}"))
  new = sent.read()
  Corrected { id, revision: desk.correct(edit tx, author, id, new.title, new.changes) }
}

data Approved is Json { version: Int }

fn approve(
  approver: SignedIn<Text>,
  edit tx: Tx,
  id: Int,
  body: http.Body,
  sent: http.Later<Terms>,
) -> Approved {
  terms = read_terms(body, sent) catch unreadable {
    // A refusal that no body could mend comes first.
    desk.check_approver(edit tx, approver, id)
    fail unreadable
  }

  Approved { version: desk.approve(edit tx, approver, id, terms).version }
}

fn read_terms(body: http.Body, sent: http.Later<Terms>) -> Terms {
  if body.bytes.is_empty() { Terms {} } else { sent.read() }
}

data Summary is Row {
  id: Int,
  revision: Int,
  title: Text,
  author: Text,
  drafted_at: Moment,
  base_version: Int,
  approver: Text?,
  approved_at: Moment?,
}

data ShownSummary is Json {
  id: Int,
  revision: Int,
  title: Text,
  author: Text,
  drafted_at: Moment,
  base_version: Int,
  status: Status,
  approver: Text?,
  approved_at: Moment?,
}

fn ShownSummary.of(summary: Summary, status: Status) -> ShownSummary {
  ShownSummary {
    id: summary.id,
    revision: summary.revision,
    title: summary.title,
    author: summary.author,
    drafted_at: summary.drafted_at,
    base_version: summary.base_version,
    status,
    approver: summary.approver,
    approved_at: summary.approved_at,
  }
}

fn summaries(engineer: SignedIn<Text>) -> sql.Rows<Summary> {
  """
    select proposal.id, revision, title, author.name as author, drafted_at, base_version,
      approver.name as approver, approved_at
    from {desk.proposals(engineer)}
    join {members_sql.member_names()} author on author.id = proposal.author_id
    left join {members_sql.member_names()} approver on approver.id = proposal.approver_id
    """
}

fn list(engineer: SignedIn<Text>, edit tx: Tx, paging: owned.Wanted<100>) -> Page<ShownSummary> {
  page = tx.page<Summary>(summaries(engineer), "id desc", paging.page())
  standings = desk.standings(edit tx, engineer, page.items.map(summary => summary.id))
  items = page.items.map(summary => {
    standing = standings.get(summary.id) else panic("both were read from one snapshot")
    ShownSummary.of(summary, standing.status())
  })

  Page { items, next: page.next }
}

data Contents is Row {
  changes: AsText<ChangeList>,
  before: AsText<CandidateSet>,
  after: AsText<CandidateSet>,
  accepted_outage: AsText<List<Text>>?,
}

data Detail is Json { summary: format.Flat<ShownSummary>, contents: format.Flat<Contents> }

fn show(engineer: SignedIn<Text>, edit tx: Tx, id: Int) -> Detail {
  summary = error.found(tx.find<Summary>(summaries(engineer), id))
  contents = row.required(tx.one<Contents>("""
    select changes, before, after,
      case when approver_id is not null then accepted_outage end as accepted_outage
    from {desk.proposals(engineer)} where id = {id}
    """))
  shown = ShownSummary.of(summary, desk.standing_of(edit tx, engineer, id).status())
  Detail { summary: format.Flat(shown), contents: format.Flat(contents) }
}
