import ./impact
import ./impact_sheet
import ./samples { candidate, service, set_of }

test "a label has 1 to 100 characters, and can't be taken for a formula" {
  for good in ["a", "Trading, \"London\"", "a=b+c-d@e ", "é".repeat(100), "📺".repeat(100)] {
    expect is_label(good)
  }

  for bad in ["", "a".repeat(101), " a", "=1+1", "+1", "-1", "@a"] { expect not is_label(bad) }
  for control in ["\u{0}", "\t", "\r", "\n", "\u{1f}", "\u{7f}", "\u{85}", "\u{9f}"] {
    expect not is_label("{control}a") and not is_label("a{control}")
  }
}

fn bad_field(services: [Service]) -> Text? {
  check(services) catch refusal { return error.field_of(refusal) }
  none
}

test "names are unique, by code point" {
  (tv, feeds) = (service("tv", ["239.1.0.0"]), service("feeds", ["239.1.0.0"]))
  expect bad_field([tv, feeds, service("tv", ["239.2.0.0"], owner: "Video")]) == "services[2].name"

  alike = ["tv", "TV", "tv ", "é", "e\u{301}"].map(name => service(name, ["239.1.0.0"]))
  expect bad_field(alike) is none
}

test "a group counts once for each service that has it" {
  full = service("a", ["239.1.0.0/16", "239.0.0.0/14", "239.0.0.0/15", "239.3.255.255"])
  expect bad_field([full]) is none
  expect bad_field([full, service("b", ["239.0.0.0"])]) == "services"
  expect bad_field([service("a", ["239.0.0.0/14", "239.4.0.0"])]) == "services"
  expect bad_field([service("a", ["239.0.0.0/15"]), service("b", ["239.0.0.0/15"])]) is none
  expect bad_field([service("a", ["224.0.0.0/4"])]) == "services"
}

const pieces = [";", ";", ";", " ", "\"", "=", "+", "-", "@", ",", "é"]
type Piece = Int where 0 <= it < pieces.size
type Pieces = List<Piece> where it.size <= 6

fn label_of(drawn: Pieces) -> Text { "a{drawn.map(piece => pieces[piece]).join("")}" }

test "a list is refused just if its file, split on semicolons, would have a formula" (
  name: Pieces,
  owner: Pieces,
) {
  listed = [service(label_of(name), ["239.0.0.1"], label_of(owner))]
  surveyed = impact.survey(set_of([]), set_of([candidate("10.0.0.1", 1)]), listed)
  row = impact_sheet.rows(surveyed.lines()).replace("\"", "")
  has_formula = row.split(';').any(cell => cell.trim().get(0) is some('=' | '+' | '-' | '@'))
  expect (bad_field(listed) is not none) == has_formula
}
