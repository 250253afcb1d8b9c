// The first screen, which lists the banquets.
import locale
import ../../src/account
import ../../src/banquets
import ./banquet_forms { NewBanquetDialog }
import ./layout { Shell }

view BanquetsScreen() at "/" in Shell {
  live listed = await Server.banquets.list()
  live me = await Server.account.me()
  var is_adding = false

  <title>"Banquets"</title>
  <header>
    <h1>"Banquets"</h1>
    if @me.duties.has(:plan) {
      <button class="primary" on.click={@is_adding = true}>"New banquet"</button>
    }
  </header>
  if @listed.is_empty() { <p class="empty">"No banquets are coming up."</p> }
  <ul class="list">
    for banquet in @listed {
      <li>
        <h2><a href="/banquets/{banquet.id}">{banquet.details.name}</a></h2>
        <p>{locale.date(banquet.details.date, :full)}</p>
      </li>
    }
  </ul>
  if @is_adding { <NewBanquetDialog on.close={@is_adding = false}/> }
}
