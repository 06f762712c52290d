import test_tabs
import server/scenarios
import ./account { signed_in }
import ./main { play }
import ./people { invited }

test "a new server has no kiosks, and only a coordinator may list them" with scenarios, test_tabs {
  play(() => {
    expect signed_in("admin").open_tab("/kiosks").is_visible("There are no kiosks yet.")
    expect invited("amina").0.send(Server.kiosks.list()) fails e and e.kind is :forbidden
  })
}
