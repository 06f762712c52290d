// What becomes of someone's invitations when they're disabled or demoted.
import calls { Edit }
import tasks
import test_tabs { css }
import server/scenarios { anonymous, checkpoint, kill, start, TestClient, wait }
import ./account { mailed_code, signed_in }
import ../share/counties { County }
import ./main { play }
import ./people { id_of, invited }
import ./reset
import ./roles { Role }
import ./samples { assign, link_works, office_with }

// Returns the code in their link.
fn invite(sender: TestClient, name: Str, role: Role) -> Text {
  since = checkpoint()
  sender.send(Server.people.invite(name, "{name}@example.com", role))
  mailed_code(name, since)
}

fn everyone(office: TestClient) -> Text {
  office.send(Server.people.list()).map(it => it.name).sorted().join(" ")
}

test "demoting an admin withdraws the invitations that they couldn't send, and disabling the rest"
    with scenarios, test_tabs {
  play(() => {
    (x, (y, _)) = (signed_in("admin"), invited("y", :admin))
    (p, q) = (invite(y, "p", :admin), invite(y, "q", :tester))
    expect link_works(invite(y, "r", :tester))
    _ = invite(y, "s", :tester)
    s = invite(x, "s", :tester)

    tab = x.open_tab("/people")
    for target in ["Change y@example.com", "Make coordinator"] { tab.click(target) }
    expect not link_works(p)
    expect tab.is_visible("1 invitation that y sent was withdrawn.")
    expect tab.texts(css(".person .two-lines span")) == ["Admin", "q", "r", "s", "y"]

    wait(1m)
    expect not tab.has_text(css("body"), "withdrawn")
    for target in ["Change y@example.com", "Disable", "Disable them"] { tab.click(target) }
    expect tab.is_visible("1 invitation that y sent was withdrawn.")
    expect tab.texts(css(".person .two-lines span")) == ["Admin", "r", "s", "y"]

    for target in ["Change y@example.com", "Enable"] { tab.click(target) }
    expect everyone(x) == "Admin r s y" and not link_works(p) and not link_works(q)
    expect signed_in("r").send(Server.account.me()).name == "r" and link_works(s)
  })
}

test "a disabled admin doesn't get back in by inviting their own second address" with scenarios {
  play(() => {
    (x, (y, y_id)) = (signed_in("admin"), invited("y", :admin))
    code = invite(y, "y2", :admin)
    kill()
    start([])
    expect x.send(Server.people.set_disabled(y_id, true)) == 1
    expect not link_works(code) and everyone(x) == "Admin y"
  })
}

test "an invitee who is disabled goes too, so enabling them later doesn't let them in"
    with scenarios, test_tabs {
  play(() => {
    (x, (y, _)) = (signed_in("admin"), invited("y", :coordinator))
    for name in ["p", "q"] { _ = invite(y, name, :tester) }
    expect y.send(Server.people.set_disabled(id_of(y, "p"), true)) == 0

    tab = x.open_tab("/people")
    for target in ["Change y@example.com", "Disable", "Disable them"] { tab.click(target) }
    expect tab.is_visible("2 invitations that y sent were withdrawn.") and everyone(x) == "Admin y"
  })
}

fn counties_of(office: TestClient, name: Str) -> List<County>? {
  office.send(Server.people.list()).first_where(it => it.name == name)?.counties
}

test "an invitee's counties outlast their sender's change of role, and go with the invitation"
    with scenarios {
  play(() => {
    (office, (y, y_id)) = (office_with(["A", "B"]), invited("y", :coordinator))
    _ = invite(y, "p", :tester)
    _ = office.send(Server.people.set_counties(id_of(office, "p"), Edit.of([], [:mombasa])))
    for role in [Role.admin, :coordinator] {
      expect office.send(Server.people.set_role(y_id, role)) == 0
    }

    expect counties_of(office, "p") == some([:mombasa])
    expect office.send(Server.people.set_disabled(y_id, true)) == 1
    expect link_works(invite(office, "p", :tester))
    expect counties_of(office, "p") == some([]) and assign(signed_in("p")).kiosk == "A"
  })
}

test "an invitation that's sent just as its sender is disabled or demoted doesn't last"
    with scenarios {
  play(() => {
    (x, (y, y_id)) = (signed_in("admin"), invited("y", :admin))
    sent = [
      y.new_call(Server.people.invite("p", "p@example.com", :admin)),
      x.new_call(
        each(Server.people.set_disabled(y_id, true), Server.people.set_role(y_id, :coordinator))
      ),
    ]
    simulate(only: [], () => {
      replies = tasks.map_index(2, i => sent[i].send())
      expect replies[0].status() is 200 | 401 | 403 and replies[1].status() == 200
      expect replies[1].body == (if replies[0].status() == 200 { "1" } else { "0" })
      expect everyone(x) == "Admin y"
    })
  })
}

test "an invitation that's accepted just as its sender is disabled is accepted first, or not at all"
    with scenarios {
  play(() => {
    (x, (y, y_id)) = (signed_in("admin"), invited("y", :admin))
    sent = [
      anonymous().new_call(Server.reset.set_password(invite(y, "p", :admin), "a-password")),
      x.new_call(Server.people.set_disabled(y_id, true)),
    ]
    simulate(only: [], () => {
      replies = tasks.map_index(2, i => sent[i].send())
      outcome = (replies[0].status(), copy replies[1].body, everyone(x))
      expect outcome is (200, "0", "Admin p y") | (400, "1", "Admin y")
    })
  })
}

// ## Generated runs

// Both begin as admins.
type Sender = y | z
type Guest = p | q | r
type StaffRole = coordinator | admin

fn StaffRole.role(self) -> Role {
  if self is :admin { :admin } else { :coordinator }
}

// A third admin takes each step, apart from a `send` and an `accept`.
type Step =
  | send(Sender, Guest, Role)
  | accept(Guest)
  | promote(Guest, StaffRole)
  | withdraw(Guest)
  | set_role(Sender, StaffRole)
  | disable_and_enable(Sender)

type Steps = List<Step> where 5 <= it.size <= 15

data Pending { sender: Sender, role: Role }

// `pending` has the invitations that should work, and `codes` the latest that each guest was sent.
data Run {
  office: TestClient,
  demoted: Set<Sender> = Set(),
  pending: Map<Guest, Pending> = Map(),
  joined: Set<Guest> = Set(),
  codes: Map<Guest, Text> = Map(),
}

fn Run.may_send(self, sender: Sender, role: Role) -> Bool {
  role is :tester or not @demoted.has(sender)
}

fn Run.take_step(edit self, step: Step) {
  pending_before = @pending.size
  match step {
    :send(sender, guest, role) => {
      earlier_role = @pending.get(guest)?.role else :tester
      if @joined.has(guest) or not @may_send(sender, role) or not @may_send(sender, earlier_role) {
        sending = Server.people.invite(guest.name, "{guest.name}@example.com", role)
        expect signed_in(sender.name).send(sending) fails _
        return
      }

      @codes[guest] = invite(signed_in(sender.name), guest.name, role)
      @pending[guest] = Pending { sender, role }
    }
    :accept(guest) => {
      code = @codes.swap_remove(guest) else return
      expect link_works(code) == @pending.has(guest)
      if @pending.swap_remove(guest) is not none { @joined.add(guest) }
    }
    :promote(guest, to) => if edit @pending.get(guest) is some(sent) {
      _ = @office.send(Server.people.set_role(id_of(@office, guest.name), to.role()))
      sent.role = to.role()
    }
    :withdraw(guest) => if @pending.swap_remove(guest) is not none {
      @office.send(Server.people.withdraw(id_of(@office, guest.name)))
    }
    :set_role(sender, to) => {
      count = @office.send(Server.people.set_role(id_of(@office, sender.name), to.role()))
      if to is :admin {
        _ = @demoted.swap_remove(sender)
      } else if not @demoted.has(sender) {
        @demoted.add(sender)
        @pending.retain((_, sent) => sent.sender != sender or sent.role is :tester)
      }

      expect count == pending_before - @pending.size
    }
    :disable_and_enable(sender) => {
      id = id_of(@office, sender.name)
      counts =
        [true, false].map(is_disabled => @office.send(Server.people.set_disabled(id, is_disabled)))
      @pending.retain((_, sent) => sent.sender != sender)
      expect counts == [pending_before - @pending.size, 0]
    }
  }
}

test "an invitation works just until its last sender is disabled, or loses the right to send it" (
  roles: (Role, Role),
  steps: Steps,
) with scenarios {
  set_time_limit(3m)
  opening: List<Step> = [:send(:y, :p, roles.0), :send(:z, :q, roles.1)]
  play(() => {
    for sender in Sender.all { _ = invited(sender.name, :admin) }
    var run = Run { office: signed_in("admin") }
    for step in opening + steps + Guest.all.map(guest => Step.accept(guest)) {
      run.take_step(step)
      listed = run.office.send(Server.people.list()).filter(it => it.is_invited)
      expect listed.map(it => it.name).sorted()
        == run.pending.keys().map(it => Text(it.name)).sorted()
    }
  })
}
