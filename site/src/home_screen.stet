// Sends each person on to the screen that their work starts from.
import router
import ../../src/account
import ./layout { Shell }

view HomeScreen() at "/" in Shell {
  live me = await Server.account.me()

  task go_on {
    if @me.role is :tester { router.replace("/assignment") } else { router.replace("/overview") }
  }

  <title>"Unfamiliar Faces"</title>
}
