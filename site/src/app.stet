// The page. Each screen is a view with an address. To add one, write it in a file of its own and
// import that file here.
import calls { CallError }
import icons { Icon }
import router
import site
import ./layout { Layout }
import ./account_screen
import ./activity_screen
import ./contacts_screen
import ./day_screen
import ./ground_editors
import ./paste_screen
import ./people_screen
import ./picture_editors
import ./picture_screen
import ./reset_screens
import ./risk_screen
import ./sign_in { SignInForm }

// The page's settings, which an ordinary app leaves as they are.
const config = site.Config {}

// This takes a screen's place if there's no such address, or if a query that the screen awaits is
// refused.
view ErrorPage(error: CallError) at else in Layout {
  // If a session has just ended, the layout is already offering a sign-in.
  if error.kind is :signed_out and not Server.session_ended {
    <SignInForm/>
  } else {
    <div class="empty">
      <Icon name={icons.satellite}/>
      <h1>{error.message}</h1>
      if not router.segments().is_empty() { <a href="/">"Go to today's plan"</a> }
    </div>
  }
}
