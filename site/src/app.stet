// The page. Each screen is a view with an address. To add one, write it in a file of its own and
// import that file here.
import calls { CallError }
import site
import ./layout { Layout }
import ./account_screen
import ./course_screen
import ./departments_screen
import ./draft_screen
import ./linking_screen
import ./people_screen
import ./phrase_screen
import ./phrases_screen
import ./practice_screen
import ./proposals_screen
import ./reset_screens
import ./room_screen
import ./sign_in { SignInForm }
import ./week_screen
import ./words_screen

// The page's settings.
const config = site.Config {}

// This takes a screen's place if there's no such address, or if a query that the screen awaits is
// refused.
view ErrorPage(error: CallError) at else in Layout {
  <main class="flow narrow">
    // If a session has just ended, the layout is already offering a sign-in.
    if error.kind is :signed_out and not Server.session_ended {
      <div class="welcome">
        <span class="logo" aria-hidden="true">"10"</span>
        <h1>{layout.app_name}</h1>
        <p lang="ru">"Добро пожаловать!"</p>
        <p class="muted">
          "The hotel's Russian course, built from the phrases that each department needs."
        </p>
      </div>
      <SignInForm/>
    } else {
      <h1>{error.message}</h1>
      <a href="/">"Go to the course"</a>
    }
  </main>
}
