// The first screen, which sends each person on to their own work.
import router
import ../../src/account
import ./layout { Shell }

view HomeScreen() at "/" in Shell {
  live me = await Server.account.me()

  task go_on {
    if @me.role is :curator { router.replace("/collect") } else { router.replace("/households") }
  }
}
