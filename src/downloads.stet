// What the downloads of moves.csv and impact.csv share.
import error
import server/http

// The name of each of a revision's files begins with this.
pub spec fn stem_of(id: Int, revision: Int) -> [u8] {
  first = "proposal-" + signed_decimal(id)
  if revision == 1 { first } else { first + "-revision-" + signed_decimal(revision) }
}

pub fn stem(id: Int, revision: Int) -> Text {
  if revision == 1 { "proposal-{id}" } else { "proposal-{id}-revision-{revision}" }
}

// Sends a page of rows, or breaks the download off if its engineer has lost their session. Call it
// even for an empty page. Its query restarts the stream's CPU limit, which would otherwise stop a
// long search that finds nothing to send.
pub fn add_if_signed_in(edit to: http.BodyWriter, rows: Str) {
  match to.still_signed_in() {
    :yes => to.add(rows)
    :no => fail error.new(401)
    :unknown => fail error.unavailable()
  }
}
