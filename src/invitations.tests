// What becomes of someone's invitations when they're disabled or demoted.
import test_tabs { css }
import server/scenarios { anonymous, checkpoint, TestClient }
import ./account { mailed_code, signed_in }
import ./main { play }
import ./people { id_of, invited }
import ./reset
import ./roles { Role }

// Returns the code in their link.
fn invite(sender: TestClient, name: Str, role: Role) -> Text {
  since = checkpoint()
  sender.send(Server.people.invite(name, "{name}@example.com", role))
  mailed_code(name, since)
}

pub fn link_works(code: Str) -> Bool {
  anonymous().send(Server.reset.set_password(code, "a-password")) catch e {
    expect e.code == "bad-link"
    return false
  }

  true
}

fn everyone(office: TestClient) -> Text {
  office.send(Server.people.list()).map(it => it.name).sorted().join(" ")
}

test "demoting an admin withdraws the invitations that they couldn't send, and disabling the rest"
    with scenarios, test_tabs {
  play(() => {
    (x, (y, _)) = (signed_in("admin"), invited("y", :admin))
    (p, q) = (invite(y, "p", :admin), invite(y, "q", :tester))
    expect link_works(invite(y, "r", :tester))
    _ = invite(y, "s", :tester)
    s = invite(x, "s", :tester)

    tab = x.open_tab("/people")
    for target in ["Change y@example.com", "Make coordinator"] { tab.click(target) }
    expect not link_works(p)
    expect tab.is_visible("1 invitation that y sent was withdrawn.")
    expect tab.texts(css(".person .two-lines span")) == ["Admin", "q", "r", "s", "y"]

    scenarios.wait(1m)
    expect not tab.has_text(css("body"), "withdrawn")
    for target in ["Change y@example.com", "Disable", "Disable them"] { tab.click(target) }
    expect tab.is_visible("1 invitation that y sent was withdrawn.")
    expect tab.texts(css(".person .two-lines span")) == ["Admin", "r", "s", "y"]

    for target in ["Change y@example.com", "Enable"] { tab.click(target) }
    expect everyone(x) == "Admin r s y" and not link_works(p) and not link_works(q)
    expect signed_in("r").send(Server.account.me()).name == "r" and link_works(s)
  })
}

test "a disabled admin doesn't get back in by inviting their own second address" with scenarios {
  play(() => {
    (x, (y, y_id)) = (signed_in("admin"), invited("y", :admin))
    code = invite(y, "y2", :admin)
    expect x.post_call(Server.people.set_disabled(y_id, true)).status() == 200
    expect not link_works(code) and everyone(x) == "Admin y"
  })
}
