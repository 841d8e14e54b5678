// The front page sends each person on to their own first screen.
import router
import ../../src/account
import ./shell { Shell }

view FrontScreen() at "/" in Shell {
  live me = await Server.account.me()

  task forward {
    if @me.role is :resident { router.replace("/tips") } else { router.replace("/incidents") }
  }
}
