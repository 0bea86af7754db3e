// The page. Each screen is a view with an address, in one of the files that's imported here.
import calls { CallError }
import router
import site
import ../../src/account
import ./layout { Layout, Shell }
import ./account_screen
import ./all_boxes_screen
import ./box_screen
import ./fetch_screen
import ./labels_screen
import ./load_screen
import ./loads_screen
import ./missing_screen
import ./my_boxes_screen
import ./people_screen
import ./reset_screens
import ./room_screen
import ./rooms_screen
import ./seen_a_box_screen
import ./sign_in { Welcome }

// The page's settings, which an ordinary app leaves as they are.
const config = site.Config {}

// Sends each person on to the screen that they'll use most.
view Home() at "/" in Shell {
  live me = await Server.account.me()

  task go_on {
    match @me.role {
      :staff => router.replace("/my-boxes")
      :mover => router.replace("/loads")
      :coordinator => router.replace("/rooms")
    }
  }
}

// This takes a screen's place if there's no such address, or if a query that the screen awaits is
// refused.
view ErrorPage(error: CallError) at else in Layout {
  // If a session has just ended, the layout is already offering a sign-in.
  if error.kind is :signed_out and not Server.session_ended {
    <Welcome/>
  } else {
    <main class="flow narrow">
      <h1>{error.message}</h1>
      <p><a href="/">"Back to the start"</a></p>
    </main>
  }
}
