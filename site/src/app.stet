// The page. Each screen is a view with an address. To add one, write it in a file of its own and
// import that file here.
import calls { CallError }
import drafts
import icons { Icon }
import router
import ./account_screen
import ./home_screen
import ./join_screen
import ./layout { Layout }
import ./meeting_forms
import ./meeting_screen
import ./people_screen
import ./reset_screens
import ./server_time
import ./sign_in { SignInForm }
import ./signing_out

// The device's clock may be wrong, so screens go by `server_time.now`.
claim never uses Clock.now except [server_time.device_time]

// That changes as soon as the next screen starts to load, so screens go by `links.link_code`.
claim never uses router.fragment

// Any other way of signing out would leave drafts on the device.
claim never uses Server.sign_out except [signing_out.sign_out]

// This takes a screen's place if there's no such address, or if a query that the screen awaits is
// refused.
view ErrorPage(error: CallError) at else in Layout {
  // If a session has just ended, the layout is already offering a sign-in.
  if error.kind is :signed_out and not Server.session_ended {
    <Welcome/>
  } else {
    <main class="flow narrow">
      <h1>{error.message}</h1>
      <a href="/">"Go to your meetings"</a>
      <drafts.UnsavedDrafts/>
    </main>
  }
}

view Welcome() {
  <main class="welcome">
    <div class="stack">
      <p class="wordmark"><Icon name={icons.chart_no_axes_gantt}/>"Agenda That Fits"</p>
      <p class="slogan">"Finish on time, and give every topic its share."</p>
      <p class="muted">
        "Everyone says the least and the most time that their topic needs. The chair sets the order and pins the visitors' times, and the minutes are shared out for you."
      </p>
    </div>
    <SignInForm/>
  </main>
}
