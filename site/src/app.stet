// The page. Each screen is a view with an address. Its file has to be imported here.
import calls { CallError }
import site
import ./layout { Layout, Porch }
import ./account_screen
import ./all_requests_screen
import ./calendars_screen
import ./diary_screen
import ./duties_screen
import ./home_screen
import ./my_prayers_screen
import ./needed_screen
import ./people_screen
import ./request_editors
import ./request_screen
import ./reset_screens
import ./rota_screen
import ./sign_in { SignInForm }

const config = site.Config {}

// This takes a screen's place if there's no such address, or if a query that the screen awaits is
// refused.
view ErrorPage(error: CallError) at else in Layout {
  // If a session has just ended, the layout is already offering a sign-in.
  if error.kind is :signed_out and not Server.session_ended {
    <Porch><SignInForm/></Porch>
  } else {
    <div class="stack refusal"><h1>{error.message}</h1><a href="/">"Back to the diary"</a></div>
  }
}
