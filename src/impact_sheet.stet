// Names impact.csv, and writes its rows. Each is a service's name and owner, and then one of its
// moves as moves.csv spells it.
import csv
import ./downloads
import ./impact { Line }
import ./move_sheet

pub fn file_name(id: Int, revision: Int) -> Text { "{downloads.stem(id, revision)}-impact.csv" }

pub const header: Str = "service,owner,first_group,last_group,old_rp,new_rp\r\n"

pub fn rows(lines: [Line]) -> Text {
  var sheet = csv.Writer.for_programs(',')
  for line in lines {
    [first, last, old_rp, new_rp] = move_sheet.move_cells(line.move)
    sheet.write_row([copy line.name, copy line.owner, first, last, old_rp, new_rp])
  }

  sheet.take_text()
}
