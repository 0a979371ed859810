// The first address leads to the screen that each person needs most.
import router
import ../../src/account
import ./layout { Shell }

view HomeScreen() at "/" in Shell {
  live me = await Server.account.me()

  task go_on {
    router.replace(if @me.is_in_office { "/jobs" } else { "/calendar" })
  }
}
