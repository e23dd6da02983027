// The page. Each screen is a view with an address, in one of the files that's imported here.
import calls { CallError }
import site
import ../../src/account
import ../../src/schedule { Shelf }
import ./layout { Layout, Shell }
import ./account_screen
import ./cast_screen
import ./editor_screens
import ./my_scenes { MyScenes }
import ./people_screen
import ./reset_screens
import ./scene_screen
import ./secret_screen
import ./secrets_screen
import ./shooting_schedule { Schedule }
import ./sides_screen
import ./sign_in { SignInScreen }

// Computers are shared on set, so a writer's unsaved scene mustn't outlast their session.
const config = site.Config { erase_unsent_at_sign_out: true }

view Home(edit shelf: Shelf = :coming_up) at "/" in Shell {
  live me = await Server.account.me()

  if @me.role is :actor | :crew {
    <MyScenes today={@me.today} audience={my_scenes.audience_of(@me.role)}/>
  } else {
    <Schedule today={@me.today} shelf={edit @shelf}/>
  }
}

// This takes a screen's place if there's no such address, or if a query that the screen awaits is
// refused.
view ErrorPage(error: CallError) at else in Layout {
  // If a session has just ended, the layout is already offering a sign-in.
  if error.kind is :signed_out and not Server.session_ended {
    <SignInScreen/>
  } else {
    <main class="flow narrow">
      <h1>{error.message}</h1>
      <p><a class="button" href="/">"Back to the scenes"</a></p>
    </main>
  }
}
