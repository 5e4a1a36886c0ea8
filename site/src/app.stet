// The page. Each screen is a view with an address, in one of the files that's imported here.
import calls { CallError }
import site
import ./layout { Layout }
import ./account_screen
import ./draft_editor
import ./draft_screen
import ./home_screen
import ./method_screen
import ./people_screen
import ./poll_screen
import ./reset_screens
import ./sign_in { SignInForm }

const config = site.Config {}

// This takes a screen's place if there's no such address, or if a query that the screen awaits is
// refused.
view ErrorPage(error: CallError) at else in Layout {
  // If a session has just ended, the layout is already offering a sign-in.
  if error.kind is :signed_out and not Server.session_ended {
    <Welcome/>
  } else {
    <div class="empty">
      <h1>{error.message}</h1>
      <a class="button" href="/">"Go to the polls"</a>
    </div>
  }
}

view Welcome() {
  <div class="welcome">
    <div class="stack">
      <p class="slogan">"Choose what the club really prefers."</p>
      <p class="lead">
        "With many options, a show of hands can pick one that most people dislike. Here you rank them in private, every pair is compared, and everyone sees why the winner came out ahead."
      </p>
      <p><a href="/how-it-works">"See how the count works"</a></p>
    </div>
    <SignInForm/>
  </div>
}
