// The first screen.
import icons { Icon }
import ../../src/account
import ./layout { Layout }

view HomeScreen() at "/" in Layout {
  live me = await Server.account.me()

  if @me.role is :waiting {
    <div class="empty">
      <Icon name={icons.hourglass}/>
      <h1>"You're nearly in"</h1>
      <p>"The club's polls will appear here as soon as a chair lets you in."</p>
    </div>
  } else {
    <h1>"Polls"</h1>
  }
}
