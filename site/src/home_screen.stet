// Sends each person to the screen that they use most.
import router
import ../../src/account
import ./layout { Shell }

view Home() at "/" in Shell {
  live role = await Server.account.my_role()

  task go_on {
    match @role {
      :administrator => router.replace("/diary")
      :priest => router.replace("/duties")
      :family => router.replace("/prayers")
    }
  }

  <p class="sr-only">"Opening the diary…"</p>
}
