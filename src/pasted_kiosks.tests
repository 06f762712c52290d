import test_tabs { css }
import server/scenarios
import ./account { signed_in }
import ./kiosks
import ./main { play }
import ./samples { office_with }

test "rows may have tabs or commas, and a county may be spelled loosely" {
  text = each(
    "Baraka\t0042\tMURANGA\tKenol, by the stage\tNjeri\r\n\r\n",
    `Baraka, 0042 ,Murang’a,"Kenol, by the stage",Njeri`,
  )
  expect read(text) == [
    KioskDetails {
      name: "Baraka",
      agent_number: "0042",
      county: :muranga,
      directions: "Kenol, by the stage",
      owner: "Njeri",
    },
  ]
}

fn county_in(cell: Str) -> County { read("A,1001,{cell},Pier,Ali")[0].county }

test "Nairobi City is Nairobi, and a county's name may end in County" {
  expect ["Nairobi City", "nairobi city county", "Kisumu County"].map(cell => county_in(cell))
    == [:nairobi, :nairobi, :kisumu]
  expect county_in(each("County", "City", "City County", "Kisumu City", "County Kisumu")) fails e
    and e.message == "Row 1: That isn't one of Kenya's counties."
}

// As the First Schedule of Kenya's constitution has them, wherever that isn't the app's label.
table official_name(county: County) -> Str? {
  :nairobi         => "Nairobi City"
  :elgeyo_marakwet => "Elgeyo/Marakwet"
  :taita_taveta    => "Taita/Taveta"
  else             => none
}

test "every county is read by its label or its official name, with or without County" {
  (is_official, ending) = (each(false, true), each("", " County"))
  for county in County.all {
    name =
      (if is_official { official_name(county) else county.label } else { county.label }) + ending
    expect county_in(name) == county and county_in(name.upper_ascii()) == county
  }
}

test "a cell may have quotation marks in it, or spaces around its own" {
  name = each(`Mama "Joy" Shop`, `"Joy" Shop`)
  text = each(
    "{name}\t1001\tLamu\tPier, by the mosque\tAli",
    "{name}, 1001, Lamu, \"Pier, by the mosque\", Ali",
  )
  expect read(text).map(it => (it.name, it.directions)) == [(name, "Pier, by the mosque")]
}

test "a mistake names its row" {
  wrong =
    each("B,12,Lamu,Pier,Ali", "B,1002,Arusha,Pier,Ali", ",1002,Lamu,Pier,Ali", "B,1002", `"B`)
  expect read("A,1001,Lamu,Pier,Ali\n{wrong}") fails e and e.message.starts_with("Row 2: ")
}

test "a blank line counts as a row, and a line break in a cell doesn't" {
  above =
    each("A,1001,Lamu,Pier,Ali\n\n", "A,1001,Lamu,\"Pier\nSouth\",Ali\nB,1002,Lamu,Pier,Ali\n")
  wrong = each("C,12,Lamu,Pier,Ali", `"C`)
  expect read("{above}{wrong}") fails e and e.message.starts_with("Row 3: ")
}

test "two ditto marks don't run their rows together" {
  text = "A,1001,Lamu,Pier,Ali\nB,1002,Lamu,Market,\"\nC,1003,Lamu,Stage,\"\n"
  expect read(text.replace(",", each(",", "\t"))) fails e
    and e.message.starts_with("Row 2: Check its quotation marks")
}

test "pasted kiosks are added all together, or not at all" with scenarios, test_tabs {
  play(() => {
    office = signed_in("admin")
    expect office.send(Server.kiosks.add_many("A,1001,Lamu,Pier,Ali", false)) fails e
      and e.message.contains("owner has agreed")

    tab = office.open_tab("/kiosks")
    tab.click("Paste a list")
    tab.type("Rows", "A,1001,Lamu,Pier,Ali\nB,1001,Meru,Market,Kendi")
    tab.click("Every owner has agreed to unannounced test visits")
    tab.click("Add them")
    expect tab.is_visible("B has the same number as A, so none were added.")
    tab.type("Rows", "A,1001,Lamu,Pier,Ali\nB,1002,Meru,Market,Kendi")
    tab.click("Add them")
    expect tab.is_visible("Added 2 kiosks.") and tab.texts(css("td .row-link")) == ["A", "B"]
  })
}

test "a row of headings is refused like any other wrong row" with scenarios {
  play(() => {
    office = office_with(["A", "B"])
    rows = "Name,Agent number,County,Directions,Owner\nC,1003,Kisumu County,Pier,Ali"
    expect office.send(Server.kiosks.add_many(rows, true)) fails e
      and e.message == "Row 1: An agent number has 4 to 8 digits."
    expect office.send(Server.kiosks.list()).size == 2
  })
}

// ## Generated lists

// What people put in a kiosk's name, directions or owner.
table Words     | text: Str {
  plain         | "Baraka"
  with_comma    | "Kenol, by the stage"
  two_lines     | "Pier\nBy the mosque"
  nickname      | `Mama "Joy" Shop`
  starts_quoted | `"Joy" Shop`
  opens_quote   | `"Joy`
  closes_quote  | `Joy"`
  ditto         | `"`
}

data Row { name: Words, directions: Words, owner: Words }
type Sheet = List<Row> where it.size <= 4
type Separator = tab | comma

fn kiosks_in(sheet: Sheet) -> List<KioskDetails> {
  List.filled_by(sheet.size, i => KioskDetails {
    name: sheet[i].name.text,
    agent_number: "{1001 + i}",
    county: :lamu,
    directions: sheet[i].directions.text,
    owner: sheet[i].owner.text,
  })
}

// A cell is quoted if it has the separator or a line break. A program that writes a file also
// quotes one that has a quotation mark, but one that copies cells may not.
fn pasted(sheet: Sheet, separator: Separator, escapes_quotes: Bool) -> Text {
  between = if separator is :tab { "\t" } else { "," }
  lines = kiosks_in(sheet).map(kiosk => {
    cells: List<Text> = [kiosk.name, kiosk.agent_number, "Lamu", kiosk.directions, kiosk.owner]
    cells
      .map(cell => {
        is_quoted = cell.contains(between) or cell.has('\n') or (escapes_quotes and cell.has('"'))
        if is_quoted { `"` + cell.replace(`"`, `""`) + `"` } else { copy cell }
      })
      .join(between)
  })

  lines.join("\n")
}

test "a list that's properly quoted is read as it was written" (
  sheet: Sheet,
  separator: Separator,
) {
  expect read(pasted(sheet, separator, escapes_quotes: true)) == kiosks_in(sheet)
}

test "any other is refused, or read with nothing lost or changed" (
  sheet: Sheet,
  separator: Separator,
) {
  found = read(pasted(sheet, separator, escapes_quotes: false)) catch _ { return }
  expect found == kiosks_in(sheet)
}
