import test_tabs { css }
import server/scenarios { Reply, TestClient }
import ./account { signed_in }
import ./main { play }
import ./people { invited }
import ./rows/kiosk { AgentNumber, Directions, Name }
import ./samples {
  add_kiosk, assign, expect_two_lines_to_edit_as_one, is_turned_away, kiosk_named, office_with,
  tester,
}
import ./assignments

test "a new server has no kiosks, and only a coordinator may list them" with scenarios, test_tabs {
  play(() => {
    expect signed_in("admin").open_tab("/kiosks").is_visible("There are no kiosks yet.")
    expect invited("amina").0.send(Server.kiosks.list()) fails e and e.kind is :forbidden
  })
}

test "a kiosk needs its owner's agreement and a number of its own" with scenarios {
  play(() => {
    office = signed_in("admin")
    (_, neema) = (add_kiosk(office, "Baraka"), add_kiosk(office, "Neema"))
    expect office.send(Server.kiosks.add(kiosk_named("Pwani", 1003), false)) fails e
      and e.message.contains("owner has agreed")

    taken = "Baraka already has that number."
    expect office.send(Server.kiosks.add(kiosk_named("Pwani", 1001), true)) fails e
      and e.message == taken
    renumbering = Edit.of(kiosk_named("Neema", 1002), kiosk_named("Neema", 1001))
    expect office.send(Server.kiosks.update(neema, renumbering)) fails e and e.message == taken
  })
}

test "nobody is sent to a kiosk that has been sold, until its new owner agrees" with scenarios {
  play(() => {
    (office, amina, brian) = (office_with(["Baraka"]), tester("amina"), tester("brian"))
    (id, was) = (assign(amina).kiosk_id, kiosk_named("Baraka", 1001))
    sold =
      office.send(Server.kiosks.update(id, Edit.of(was, KioskDetails { ..was, owner: "Otieno" })))
    expect amina.send(Server.assignments.current()) is none and is_turned_away(brian)

    office.send(Server.kiosks.put_back(id, Seen.of(sold)))
    expect assign(brian).kiosk == "Baraka"
  })
}

test "a kiosk isn't put back on the word of an owner who has since sold it" with scenarios {
  play(() => {
    office = signed_in("admin")
    (id, seen) = (add_kiosk(office, "Baraka"), kiosk_named("Baraka", 1001))
    office.send(Server.kiosks.take_out(id))
    _ = office.send(Server.kiosks.update(id, Edit.of(seen, KioskDetails {
      ..seen,
      owner: "Otieno",
    })))

    expect office.send(Server.kiosks.put_back(id, Seen.of(seen))) fails e
      and e.code == "changed_elsewhere"
  })
}

test "a coordinator adds a kiosk, edits it, takes it out and puts it back"
    with scenarios, test_tabs {
  play(() => {
    tab = signed_in("admin").open_tab("/kiosks")
    tab.click("Add kiosk")
    tab.type("Name on the sign", "Baraka")
    tab.type("Agent number", "12")
    tab.type(css("dialog select"), "homa_bay")
    tab.type("How to find it", "By the pier")
    tab.type("Owner", "Njeri")
    tab.click("The owner has agreed to unannounced test visits")
    tab.click("Save")
    expect tab.is_visible("Enter 4 to 8 digits.")
    tab.type("Agent number", "204518")
    tab.click("Save")

    tab.click("Baraka")
    tab.click("Edit")
    tab.type("How to find it", "By the jetty")
    expect tab.count(css("dialog .alert")) == 0
    tab.click("Save")
    expect tab.is_visible("Take out of rotation")

    tab.click("Edit")
    tab.type("Owner", "Otieno")
    expect tab.has_text(css("dialog .alert"), "takes this kiosk out of the rotation")
    tab.click("Save")
    expect tab.texts(css("hgroup p"))
      == ["By the jetty · Homa Bay", "Agent 204518 · Owned by Otieno"]
    tab.click("Put back in rotation")
    expect tab.is_visible("Does Otieno agree to unannounced test visits?")
    tab.click("Yes, they agree")

    tab.click("Take out of rotation")
    tab.click("Stop visits")
    expect tab.has_text(css(".alert"), "out of the rotation")
    tab.click("Put back in rotation")
    tab.click("Yes, they agree")
    expect tab.is_visible("Take out of rotation")
  })
}

// ## Line breaks

test "a pasted line break reads as a space, and editing it is no change of owner"
    with scenarios, test_tabs {
  play(() => {
    office = office_with([])
    row = "A\t1001\tNairobi\t\"Stall 4\n2nd floor\"\t\"Njeri\nKamau\""
    expect office.send(Server.kiosks.add_many(row, true)) == 1
    expect_two_lines_to_edit_as_one(office)
  })
}

table Gap    | text: Str {
  space      | " "
  line_feed  | "\n"
  windows    | "\r\n"
  old_mac    | "\r"
  blank_line | "\n\n"
  spaced     | " \n  "
}

type WayIn = paste | add | edit_one

test "however a kiosk is entered, each line break in it is saved as one space" (
  gaps: (Gap, Gap, Gap),
  way_in: WayIn,
) with scenarios {
  wanted = KioskDetails {
    ..kiosk_named("Baraka Shop", 1001),
    directions: "Stall 4 2nd floor",
    owner: "Njeri Kamau",
  }

  entered = KioskDetails {
    ..wanted,
    name: "Baraka{gaps.0.text}Shop",
    directions: "Stall 4{gaps.1.text}2nd{gaps.2.text}floor",
    owner: "Njeri{gaps.2.text}Kamau",
  }

  play(() => {
    office = signed_in("admin")
    match way_in {
      :paste => {
        row = "\"{entered.name}\",1001,Nairobi,\"{entered.directions}\",\"{entered.owner}\""
        _ = office.send(Server.kiosks.add_many(row, true))
      }
      :add => _ = office.send(Server.kiosks.add(entered, true))
      :edit_one => {
        id = office.send(Server.kiosks.add(wanted, true))
        _ = office.send(Server.kiosks.update(id, Edit.of(wanted, entered)))
      }
    }

    expect office.send(Server.kiosks.list()).map(it => (it.details, it.progress))
      == [(wanted, :waiting)]
  })
}

test "any details that could have been saved go on one line" (lines: List<Name>, gap: Gap) {
  directions = Directions.of(lines.join(gap.text)) else return
  joined = KioskDetails { ..kiosk_named("A", 1001), directions }.on_one_line().directions
  expect not joined.has('\n') and not joined.has('\r')
  expect joined.bytes.words().list() == directions.bytes.words().list()
}

// ## Agent numbers

fn numbered(name: Str, agent_number: AgentNumber) -> KioskDetails {
  KioskDetails { ..kiosk_named(name, 1001), agent_number }
}

test "a kiosk isn't listed again because a spreadsheet dropped its zero" with scenarios {
  play(() => {
    office = signed_in("admin")
    baraka = office.send(Server.kiosks.add(numbered("Baraka", "012345"), true))
    expect office.send(Server.kiosks.add_many("Copy,12345,Lamu,Pier,Ali", true)) fails e
      and e.message == "Copy has the same number as Baraka, so none were added."

    taken = "Baraka already has that number."
    expect office.send(Server.kiosks.add(numbered("Copy", "12345"), true)) fails e
      and e.message == taken
    renumbering = Edit.of(numbered("B", "1002"), numbered("B", "0012345"))
    expect office.send(Server.kiosks.update(add_kiosk(office, "B"), renumbering)) fails e
      and e.message == taken
    expect office.send(
      Server.kiosks.add_many("C,7001,Lamu,Pier,Ali\nD,07001,Lamu,Pier,Ali", true)
    ) fails e and e.message == "D has the same number as C, so none were added."

    _ = office.send(Server.kiosks.add(numbered("E", "123450"), true))
    shortening = Edit.of(numbered("Baraka", "012345"), numbered("Baraka", "12345"))
    _ = office.send(Server.kiosks.update(baraka, shortening))
    expect office.send(Server.kiosks.list()).map(it => it.details.agent_number)
      == ["12345", "1002", "123450"]
  })
}

// Several of these are the same number, and others only look like it.
table Spelling    | digits: Str {
  plain           | "12345"
  one_zero        | "012345"
  longest         | "00012345"
  zero_after      | "123450"
  zero_inside     | "102345"
  short           | "0042"
  short_and_zeros | "000042"
  zeros           | "0000"
  more_zeros      | "00000"
}

type Entry = add(Spelling) | paste(Spelling, Spelling) | renumber_first(Spelling)
type Entries = List<Entry> where 3 <= it.size <= 8

test "an entry is accepted just when it leaves every number different, and is kept as it was typed" (
  entries: Entries,
) with scenarios {
  set_time_limit(2m)
  play(() => {
    office = signed_in("admin")
    first_id = add_kiosk(office, "A")
    var listed: List<Text> = ["1001"]
    for entry in entries {
      (reply, wanted): (Reply, List<Text>) = match entry {
        :add(one) => (
          office.post_call(Server.kiosks.add(numbered("A", one.digits), true)),
          listed + [one.digits],
        )
        :paste(one, other) => {
          rows = "A,{one.digits},Lamu,Pier,Ali\nA,{other.digits},Lamu,Pier,Ali"
          (
            office.post_call(Server.kiosks.add_many(rows, true)),
            listed + [one.digits, other.digits],
          )
        }
        :renumber_first(one) => {
          change = Edit.of(numbered("A", listed[0]), numbered("A", one.digits))
          (
            office.post_call(Server.kiosks.update(first_id, change)),
            [Text(one.digits)] + listed[1..],
          )
        }
      }

      all_differ = Set.of(wanted.filter_map(number => number.to_int())).size == wanted.size
      expect reply.status() == if all_differ { 200 } else { 400 }
      if all_differ { listed = wanted }
      expect office.send(Server.kiosks.list()).map(it => Text(it.details.agent_number)) == listed
    }
  })
}
