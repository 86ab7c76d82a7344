// Sends each person to the screen that they use most.
import router
import ./layout { Shell }

view Home() at "/" in Shell {
  task go_on { router.replace("/prayers") }

  <p class="sr-only">"Opening the diary…"</p>
}
