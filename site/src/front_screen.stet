// The front page sends each person on to their own first screen.
import router
import ../../src/account
import ../../src/roles { Role }
import ../../src/streets
import ./shell { Shell }

view FrontScreen() at "/" in Shell {
  live me = await Server.account.me()
  live all_streets = await Server.streets.list()

  task forward {
    router.replace(first_screen(@me.role, has_streets: not @all_streets.is_empty()))
  }
}

// Nobody can do anything until the editor has listed a street.
table first_screen(role: Role, has_streets: Bool) -> Href {
  :resident | _     => "/tips"
  :editor   | false => "/streets"
  _         | _     => "/incidents"
}
