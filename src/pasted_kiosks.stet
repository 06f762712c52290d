// Reads a list of kiosks that has been pasted from a spreadsheet or a CSV file.
import calls
import csv
import unicode
import ../share/counties { County }
import ./rows/kiosk { AgentNumber, Directions, KioskDetails, Name }

pub type PastedRows = Text
  where not it.is_blank() and it.size <= 100_000,
    "Paste some rows, up to about a thousand at a time."

// Fails at the first row that's wrong, and says which that is.
pub fn read(text: Str) -> List<KioskDetails> {
  separator: csv.Separator = if text.has('\t') { '\t' } else { ',' }
  strict =
    csv.repair(text, separator, csv.Leniency { quotes: :allow_stray, trim_around_quotes: true })
  var reader = csv.reader(strict, separator), found = List<KioskDetails>()
  while (reader.next() catch _ { fail mistake(reader.row_number, check_quotes) }) {
    (row, number) = (reader.row, reader.row_number)
    if row.any(cell => hides_a_row(cell, separator)) { fail mistake(number, check_quotes) }
    if not row.all(cell => cell.is_blank()) { found.push(read_row(row, number)) }
  }

  found
}

const check_quotes = "Check its quotation marks, and that it has as many columns as the rest."

// Two stray quotation marks in one column, such as ditto marks, make one cell of all that's between
// them. That leaves five columns, but the cell has a line break and a whole row's separators.
fn hides_a_row(cell: Str, separator: csv.Separator) -> Bool {
  cell.has('\n') and cell.bytes.count(byte => byte == separator) >= 4
}

fn read_row(row: [Text], number: Int) -> KioskDetails {
  cells = row.map(cell => Text(unicode.trim(cell)))
  [name, agent_number, county, directions, owner] =
    cells else fail mistake(number, "It needs five columns.")
  KioskDetails {
    name: Name.of(name) else fail mistake(number, "Give a name of up to 80 characters."),
    agent_number: AgentNumber.of(agent_number)
      else fail mistake(number, "An agent number has 4 to 8 digits."),
    county: county_called(county) else fail mistake(number, "That isn't one of Kenya's counties."),
    directions: Directions.of(directions)
      else fail mistake(number, "Say where it is, in up to 200 characters."),
    owner: Name.of(owner) else fail mistake(number, "Name the owner, in up to 80 characters."),
  }
}

// People write Murang'a and Taita-Taveta in several ways, so only the letters count.
fn county_called(name: Str) -> County? {
  written = letters(name)
  wanted = written.strip_suffix("county") else written
  if wanted == letters("Nairobi City") { return :nairobi }  // That's its official name.
  County.all.first_where(county => letters(county.label) == wanted)
}

fn letters(text: Str) -> List<u8> { text.lower_ascii().bytes.filter(byte => byte is 'a'..='z') }

fn mistake(row_number: Int, advice: Str) -> calls.CallError {
  calls.invalid("Row {row_number}: {advice}", field: "rows")
}
