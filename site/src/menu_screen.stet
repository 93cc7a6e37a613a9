// The host's list of the dishes that guests can choose from.
import ../../src/menu
import ./layout { Layout }

view MenuScreen() at "/" in Layout {
  live dishes = await Server.menu.list()

  <h1>"Menu"</h1>
  <button on.click={Server.sign_out("/")}>"Sign out"</button>
  <ul class="list">
    for listed in @dishes { <li>{listed.dish.name}</li> }
  </ul>
}
