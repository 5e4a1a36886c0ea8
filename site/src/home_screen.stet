// The first screen.
import ../../src/account
import ./layout { Layout }

view HomeScreen() at "/" in Layout {
  live me = await Server.account.me()

  <header>
    <h1>"Polls"</h1>
    <a href="/account">{@me.name}</a>
    <button on.click={Server.sign_out("/")}>"Sign out"</button>
  </header>
}
