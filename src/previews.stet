// The routes that show which groups a proposal moves.
import csv
import error
import format
import json { AsText, Json }
import sql { Row }
import server/db
import server/http { Request, SignedIn }
import server/sheets
import server/verbs { Verbs }
import ./desk { Basis, Standing }
import ./downloads
import ./ipv4 { Address, Group, Range }
import ./move_sheet
import ./moves { Limits, Move }
import ./selection { CandidateSet }

pub fn add_routes(edit router: http.Router<Text>) {
  // A preview changes nothing.
  claim before http.Router.adds(_, route, _) { not route.writes }

  // The slowest page takes about 50 ms, on a helper thread. This leaves room for a slow machine.
  router.with(http.Options { cpu: 2s }, group => {
    group.read("GET /proposals/:id/preview", preview)
    group.stream("GET /proposals/:id/moves.csv", download)
  })
}

// A preview leaves the rest of the proposal's row unread, since that can be large.
data Comparison is Row {
  revision: Int,
  base_version: Int,
  before: AsText<CandidateSet>,
  after: AsText<CandidateSet>,
}

// Both of these are read at the same moment.
data Loaded { comparison: Comparison, standing: Standing }

fn load(engineer: SignedIn<Text>, id: Int) -> Loaded {
  db.snapshot(tx => Loaded {
    comparison: error.found(tx.one<Comparison>("""
      select revision, base_version, before, after from {desk.proposals(engineer)} where id = {id}
      """)),
    standing: desk.standing_of(edit tx, engineer, id),
  })
}

const max_page_size = 10_000
type PageSize = Int where 1 <= it <= max_page_size

fn Comparison.page(self, first: Group, last: Group, size: PageSize) -> moves.Page {
  require first <= last
  claim result.is_exact(@before.value, @after.value, first, last)

  moves.find(@before.value, @after.value, first, last, Limits { moves: size })
}

data ShownMove { first_group: Address, last_group: Address, old_rp: Address?, new_rp: Address? }
ShownMove is Json { writes_null = true }

fn ShownMove.of(move: Move) -> ShownMove {
  ShownMove {
    first_group: Address { bits: move.first },
    last_group: Address { bits: move.last },
    old_rp: move.old_rp,
    new_rp: move.new_rp,
  }
}

// `from` is the `next` of the page before.
data Wanted is http.Query {
  groups: Range = ipv4.all_groups,
  from: Address? = none,
  limit: PageSize = 1_000,
}

fn Wanted.first_group(self) -> Group? {
  from = @from else return @groups.first
  group = try Group.of(from.bits)
  if @groups.has(group) { group } else { none }
}

data Preview { basis: format.Flat<Basis>, moves: List<ShownMove>, next: Address? }
Preview is Json { writes_null = true }

spec fn Preview.shows(self, page: moves.Page) -> Bool {
  @next?.bits == page.next and @moves.size == page.moves.size and every at, move in page.moves {
    @moves[at].first_group.bits == move.first
      and @moves[at].last_group.bits == move.last
      and @moves[at].old_rp == move.old_rp
      and @moves[at].new_rp == move.new_rp
  }
}

spec fn Preview.is_of(self, comparison: Comparison) -> Bool {
  @basis.value.is_of(comparison.base_version, comparison.revision)
}

fn Preview.of(comparison: Comparison, page: moves.Page) -> Preview {
  claim result.is_of(comparison) and result.shows(page)

  Preview {
    basis: format.Flat(Basis.of(comparison.base_version, comparison.revision)),
    moves: page.moves.map(ShownMove.of),
    next: page.next.map(bits => Address { bits }),
  }
}

fn preview(engineer: SignedIn<Text>, request: Request, id: Int, wanted: Wanted) -> Preview {
  // The reply is an exact page of this proposal's moves, for the groups that were asked for.
  spec start = wanted.from?.bits else wanted.groups.first
  claim if succeeds {
    any load(_, loaded_id) returned loaded {
      compared = loaded.comparison
      loaded_id == id and result.is_of(compared) and any page: moves.Page {
        result.shows(page)
          and page.is_exact(compared.before.value, compared.after.value, start, wanted.groups.last)
      }
    }
  }

  // A `from` is refused just when it's outside those groups, so every page's `next` is accepted.
  claim (load called) == (wanted.groups.first <= start <= wanted.groups.last)

  first = error.check_field("from", wanted.first_group(), "must be one of the groups asked for")
  comparison = load(engineer, id).comparison
  page = request.compute(() => comparison.page(first, wanted.groups.last, wanted.limit))
  prove any Comparison.page(_, _, _, _) returned found { found == page }
  Preview.of(comparison, page)
}

data Within is http.Query { groups: Range = ipv4.all_groups }

// The file can have tens of millions of rows, so each page is sent as it's found. If that fails
// partway, the response breaks off, and a client can tell that it isn't whole.
fn download(
  engineer: SignedIn<Text>,
  edit out: http.Stream,
  request: Request,
  id: Int,
  within: Within,
) {
  // The file is this proposal's, for the groups that were asked for.
  claim before send_file(_, _, comparison, groups) {
    groups == within.groups and any load(_, loaded_id) returned loaded {
      loaded_id == id and loaded.comparison == comparison
    }
  }

  // It's named for this proposal and those groups.
  claim before http.Stream.send_with(_, response, _) {
    any sheets.download(named, _) returned file {
      identical(file, response) and any load(_, _) returned loaded {
        named == move_sheet.file_name(id, loaded.comparison.revision, within.groups)
      }
    }
  }

  // Its name says which revision it holds.
  claim before sheets.download(named, _) {
    any load(_, _) returned loaded {
      named.starts_with(downloads.stem_of(id, loaded.comparison.revision) + "-moves")
    }
  }

  // It's begun exactly if the proposal is approved or open. Any other is refused as stale.
  claim load.calls.size <= 1
  claim before http.Stream.send_with(_, _, _) {
    any load(_, _) returned loaded { not loaded.standing.is_stale() }
  }

  claim after load(_, _) returned loaded {
    loaded.standing.is_stale() or http.Stream.send_with called
  }

  claim if any load(_, _) returned loaded { loaded.standing.is_stale() } {
    fails error.Error { status: 409, code: "stale", .. }
  }

  // Nothing else writes to it.
  claim never uses http.BodyWriter.add except [send_file]
  claim never uses http.BodyWriter.add_now

  // It's only read here, so a download that's under way outlasts a correction or an approval.
  loaded = load(engineer, id)
  loaded.standing.refuse_if_stale()

  name = move_sheet.file_name(id, loaded.comparison.revision, within.groups)
  out.send_with(sheets.download(name, csv.Writer.for_programs(',')), to => {
    // The response only ends well if the file was sent whole, and just once.
    claim if succeeds { send_file returned _ and send_file.calls.size == 1 }

    send_file(edit to, request, loaded.comparison, within.groups)
  })
}

fn send_file(edit to: http.BodyWriter, request: Request, comparison: Comparison, groups: Range) {
  // The pages start at the first group, each goes on where the last stopped, and they reach the
  // end.
  claim before send_page(_, _, compared, first, limit) {
    compared == comparison
      and limit == groups.last
      and if send_page never called {
        first == groups.first
      } else {
        last send_page returned some(seam) and first == seam
      }
  }

  claim if succeeds { last send_page returned none and send_page never failed }

  // The header comes first, and the file has nothing but that and the pages.
  claim before send_page(_, _, _, _, _) {
    any http.BodyWriter.add(_, sent) returned _ { sent == move_sheet.header }
  }

  claim if succeeds { http.BodyWriter.add.calls.size == send_page.calls.size + 1 }

  to.add(move_sheet.header)
  var next: Group? = groups.first
  while next is some(first) {
    // `next` is where the last page stopped.
    invariant if send_page never called {
      next == groups.first
    } else {
      last send_page returned rest and rest == next
    }

    next = send_page(edit to, request, comparison, first, groups.last)
  }
}

// Sends the page that starts at `first`, and returns its `next`.
fn send_page(
  edit to: http.BodyWriter,
  request: Request,
  comparison: Comparison,
  first: Group,
  last: Group,
) -> Group? {
  require first <= last
  claim http.BodyWriter.add.calls.size <= 1
  claim if succeeds {
    any page: moves.Page {
      page.is_exact(comparison.before.value, comparison.after.value, first, last)
        and result == page.next
        and any http.BodyWriter.add(_, sent) returned _ { sent == move_sheet.spelled(page.moves) }
    }
  }

  // No moves are sent to someone who has lost their session since the download began.
  claim before http.BodyWriter.add(_, _) { last http.BodyWriter.still_signed_in returned :yes }

  (rows, next) = request.compute(() => {
    page = comparison.page(first, last, max_page_size)
    (move_sheet.rows(page.moves), page.next)
  })

  prove any Comparison.page(_, _, _, _) returned page {
    page.next == next and rows == move_sheet.spelled(page.moves)
  }

  downloads.add_if_signed_in(edit to, rows)
  next
}
