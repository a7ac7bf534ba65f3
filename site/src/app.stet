// The page. Each screen is a view with an address, in one of the files that's imported here.
import calls { CallError }
import router
import site
import ../../src/account
import ./layout { Layout, Shell }
import ./account_screen
import ./adjustments_screen
import ./gifts_screen
import ./history_screens
import ./late_screen
import ./log_screen
import ./my_gifts_screen
import ./overview_screen
import ./pay_screen
import ./people_screen
import ./reset_screens
import ./review_screen
import ./settings_screen
import ./totals_screen
import ./welcome { Welcome }

// Stylists may share the salon's tablet, so signing out leaves nothing of theirs on it.
const config = site.Config { erase_unsent_at_sign_out: true }

// Sends each person to the screen that they need most.
view Home() at "/" in Shell {
  live me = await Server.account.me()

  task go_on {
    match @me.role {
      :owner => router.replace("/overview")
      :stylist => router.replace("/my-minutes")
      :supporter => router.replace("/months")
    }
  }
}

// This takes a screen's place if there's no such address, or if a query that the screen awaits is
// refused.
view ErrorPage(error: CallError) at else in Layout {
  // If a session has just ended, the layout is already offering a sign-in.
  if error.kind is :signed_out and not Server.session_ended {
    <Welcome/>
  } else {
    <div class="empty">
      <h1>{error.message}</h1>
      <a href="/">"Go to your home page"</a>
    </div>
  }
}
