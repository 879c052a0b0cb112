// Names moves.csv, and writes its rows.
import csv
import ./downloads
import ./ipv4 { Address, Group, Range, dotted }
import ./moves { Move }

// The name says so if any group is left out, since the rows alone would read as all that moves.
pub fn file_name(id: Int, revision: Int, groups: Range) -> Text {
  spec is_whole = every group: Group { groups.has(group) }
  claim (result == downloads.stem_of(id, revision) + "-moves.csv") == is_whole
  claim (result == "proposal-{id}-moves.csv") == (is_whole and revision == 1)

  start = downloads.stem(id, revision)
  if groups == ipv4.all_groups { return "{start}-moves.csv" }
  "{start}-moves-only-{Address { bits: groups.first }}_{groups.prefix_length()}.csv"
}

pub const header: Str = "first_group,last_group,old_rp,new_rp\r\n"

pub spec fn spelled(found: [Move]) -> [u8] { found.flat_map(move => row_of(move)) }

spec fn row_of(move: Move) -> [u8] {
  groups = dotted(move.first) + "," + dotted(move.last)
  groups + "," + cell_of(move.old_rp) + "," + cell_of(move.new_rp) + "\r\n"
}

spec fn cell_of(rp: Address?) -> [u8] {
  if rp is some(address) { dotted(address.bits) } else { "none" }
}

pub fn rows(found: [Move]) -> Text {
  claim result == spelled(found)

  var sheet = csv.Writer.for_programs(',')
  for done, move in found {
    invariant sheet.pending_text() == spelled(found[..done])
    invariant not sheet.escapes_formulas()
      and sheet.separator_byte() == ','
      and sheet.row_ending() == :crlf

    cells = move_cells(move)
    prove csv.format_row(cells, 4, ',') + "\r\n" == row_of(move) by {
      unfold csv.format_row(cells, 4, ',') 5
    }

    sheet.write_row(cells)
  }

  sheet.take_text()
}

// It's inline because a call for each row slows a long download.
pub inline fn move_cells(move: Move) -> [Text; 4] {
  (first, last) = (Address { bits: move.first }, Address { bits: move.last })
  [cell(first), cell(last), cell(move.old_rp), cell(move.new_rp)]
}

fn cell(address: Address?) -> Text {
  claim result == cell_of(address) and not csv.needs_quotes(result, false, ',')

  known = address else return "none"
  "{known}"
}
