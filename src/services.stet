// The services that use multicast groups, and the rules for a list of them.
import error
import json { Json }
import ./changes { Ranges }
import ./runs

const max_groups = 262_144

// A label is a cell of a CSV file, which a spreadsheet mustn't take for a formula.
fn is_label(text: Str) -> Bool {
  1 <= text.char_count() <= 100
    and not text.has_controls()
    and text.get(0) is not some(' ' | '=' | '+' | '-' | '@')
}

pub type Label = Text
  where is_label(it),
    "must have 1 to 100 characters, with no control character, and not begin with a space, =, +, - or @"

pub data Service is Json { name: Label, owner: Label, ranges: Ranges }

// A semicolon is followed by a formula's sign, with only spaces and double quotes between them.
pub spec fn hides_formula(label: [u8]) -> Bool {
  any semicolon in 0..label.size {
    label[semicolon] == ';' and any sign in semicolon + 1..label.size {
      label[sign] is '=' | '+' | '-' | '@'
        and every between in semicolon + 1..sign { label[between] is ' ' | '"' }
    }
  }
}

const padding = ascii_set(" \"")

fn has_formula_after_semicolon(label: [u8]) -> Bool {
  claim result == hides_formula(label)

  any at in 0..label.size {
    label[at] == ';' and label.get(label.skip(at + 1, padding)) is some('=' | '+' | '-' | '@')
  }
}

fn formula_error() -> error.Error {
  error.bad_request(
    "must not have =, +, - or @ after a semicolon, even with spaces or double quotes between them"
  )
}

// Fails with 400 if a label hides a formula, a name is repeated, or there are too many groups. The
// first isn't one of Label's rules, because lists that were stored without it still have to be
// read.
pub fn check(services: [Service]) {
  for at, service in services {
    if has_formula_after_semicolon(service.name) {
      fail error.with_field(formula_error(), "services[{at}].name")
    }

    if has_formula_after_semicolon(service.owner) {
      fail error.with_field(formula_error(), "services[{at}].owner")
    }

    if services[..at].any(earlier => earlier.name == service.name) {
      fail error.with_field(
        error.bad_request("is the name of an earlier service"),
        "services[{at}].name",
      )
    }
  }

  if services.sum(service => runs.count_groups(service.ranges)) > max_groups {
    fail error.with_field(error.bad_request("must have {max_groups} groups at most"), "services")
  }
}
