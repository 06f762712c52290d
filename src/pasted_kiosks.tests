import test_tabs { css }
import server/scenarios
import ./account { signed_in }
import ./kiosks
import ./main { play }

test "rows may have tabs or commas, and a county may be spelled loosely" {
  text = each(
    "Baraka\t0042\tMURANGA\tKenol, by the stage\tNjeri\r\n\r\n",
    `Baraka, 0042 ,Murang’a,"Kenol, by the stage",Njeri`,
  )
  expect read(text) == [
    KioskDetails {
      name: "Baraka",
      agent_number: "0042",
      county: :muranga,
      directions: "Kenol, by the stage",
      owner: "Njeri",
    },
  ]
}

test "a mistake names its row" {
  wrong =
    each("B,12,Lamu,Pier,Ali", "B,1002,Arusha,Pier,Ali", ",1002,Lamu,Pier,Ali", "B,1002", `"B`)
  expect read("A,1001,Lamu,Pier,Ali\n{wrong}") fails e and e.message.starts_with("Row 2: ")
}

test "two ditto marks don't run their rows together" {
  text = "A,1001,Lamu,Pier,Ali\nB,1002,Lamu,Market,\"\nC,1003,Lamu,Stage,\"\n"
  expect read(text.replace(",", each(",", "\t"))) fails e
    and e.message.starts_with("Row 2: Check its quotation marks")
}

test "pasted kiosks are added all together, or not at all" with scenarios, test_tabs {
  play(() => {
    office = signed_in("admin")
    expect office.send(Server.kiosks.add_many("A,1001,Lamu,Pier,Ali", false)) fails e
      and e.message.contains("owner has agreed")

    tab = office.open_tab("/kiosks")
    tab.click("Paste a list")
    tab.type("Rows", "A,1001,Lamu,Pier,Ali\nB,1001,Meru,Market,Kendi")
    tab.click("Every owner has agreed to unannounced test visits")
    tab.click("Add them")
    expect tab.is_visible("B has the same number as A, so none were added.")
    tab.type("Rows", "A,1001,Lamu,Pier,Ali\nB,1002,Meru,Market,Kendi")
    tab.click("Add them")
    expect tab.is_visible("Added 2 kiosks.") and tab.texts(css("td .row-link")) == ["A", "B"]
  })
}
