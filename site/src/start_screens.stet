// Two addresses that only lead on to others.
import router
import ../../src/account
import ../../src/days
import ./shell { Shell }

view Start() at "/" in Shell {
  live is_clerk = await Server.account.is_clerk()

  task go {
    router.replace(if @is_clerk { "/claims" } else { "/months" })
  }
}

view ThisMonth() at "/months" in Shell {
  live today = await Server.days.today()

  task go { router.replace("/months/{@today.year_month()}") }
}
