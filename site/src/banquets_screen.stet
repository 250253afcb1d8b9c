// The first screen, which lists the banquets that are coming up.
import icons { Icon }
import locale
import router
import ../../src/account
import ../../src/calendar { Upcoming }
import ../../src/templates
import ./banquet_forms { NewBanquetDialog }
import ./layout { Shell }
import ./words

view BanquetsScreen() at "/" in Shell {
  live upcoming = await Server.calendar.upcoming()
  live me = await Server.account.me()
  var is_adding = false

  <title>"Banquets"</title>
  <header>
    <h1>"Banquets"</h1>
    if @me.duties.has(:plan) {
      <button class="primary" on.click={@is_adding = true}>
        <Icon name={icons.plus}/>"New banquet"
      </button>
    }
  </header>
  if @upcoming.is_empty() {
    <div class="empty">
      <Icon name={icons.utensils_crossed}/>
      <p>"No banquets are coming up."</p>
      if @me.duties.has(:prepare) {
        <button
          on.click={
            id = await Server.templates.add_sample()
            router.push("/banquets/{id}")
          }
        >
          "Load a sample banquet"
        </button>
      }
    </div>
  }
  <ul class="banquets">
    for banquet in @upcoming { <BanquetRow banquet={banquet}/> }
  </ul>
  <p><a href="/earlier">"Past and canceled banquets"</a></p>
  if @is_adding { <NewBanquetDialog on.close={@is_adding = false}/> }
}

view BanquetRow(banquet: Upcoming) {
  live details = banquet.details

  <li class="card">
    <div class="day" aria-hidden="true">
      <span>{locale.date(@details.date, :short_month)}</span>
      <strong>{@details.date.day}</strong>
    </div>
    <div class="about">
      <h2><a href="/banquets/{banquet.id}">{@details.name}</a></h2>
      <p class="muted">{words.occasion(@details, banquet.guests)}</p>
    </div>
    <div class="progress">
      if banquet.preparations == 0 {
        <span class="badge">"No preparations yet"</span>
      } else if banquet.still_needed > 0 {
        <span class="badge primary">"{words.batches(banquet.still_needed)} to start"</span>
      } else if banquet.guests == 0 {
        <span class="badge">"No guests yet"</span>
      } else if not banquet.unlisted_menus.is_empty() {
        <span class="badge warning">
          "Nothing listed for {locale.list(banquet.unlisted_menus)}"
        </span>
      } else if banquet.to_check == 0 {
        <span class="badge success">"Covered"</span>
      }
      if banquet.to_check > 0 {
        <span class="badge warning">{words.to_check(banquet.to_check)}</span>
      }
      if banquet.started > 0 {
        <small class="muted">"{banquet.started.with_commas()} claimed or made"</small>
      }
    </div>
  </li>
}
