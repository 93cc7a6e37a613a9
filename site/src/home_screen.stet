// The first screen sends each person where they need to be. A guest stays here only if they have
// no stay to order for, or several.
import locale
import router
import ../../src/account
import ../../src/dinner
import ./layout { Shell }
import ./tagine { Tagine }

view HomeScreen() at "/" in Shell {
  live me = await Server.account.me()
  live stays = await Server.dinner.my_stays()

  task move_on {
    restart on @me, @stays

    if @me.role is not :guest {
      router.replace("/kitchen")
    } else if @stays is [only] {
      router.replace("/stays/{only.id}")
    }
  }

  if @me.role is :guest and @stays.size != 1 {
    <h1>
      if @me.name.is_empty() { "Marhaba" } else { "Marhaba, {@me.name}" }
    </h1>
    if @stays.is_empty() {
      <div class="empty">
        <Tagine glaze={:unclaimed}/>
        <p>
          "You have no stay coming up. Once your host adds one, you can choose your dinners here."
        </p>
      </div>
    }
    <ul class="list">
      for stay in @stays {
        <li><a href="/stays/{stay.id}">"Your stay from {locale.date(stay.arrival, :long)}"</a></li>
      }
    </ul>
  }
}
