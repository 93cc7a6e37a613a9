// The host's list of the dishes that guests can choose from.
import ../../src/menu
import ./layout { Shell }

view MenuScreen() at "/" in Shell {
  live dishes = await Server.menu.list()

  <h1>"Menu"</h1>
  <ul class="list">
    for listed in @dishes { <li>{listed.dish.name}</li> }
  </ul>
}
