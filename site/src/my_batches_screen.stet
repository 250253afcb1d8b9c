// A cook's own unfinished batches.
import icons { Icon }
import locale
import ../../src/my_batches { Claim }
import ./batch_rows { BatchRow }
import ./layout { Shell }
import ./words

view MyBatchesScreen() at "/mine" in Shell {
  live claims = await Server.my_batches.list()

  <title>"My batches"</title>
  <h1>"My batches"</h1>
  if @claims.is_empty() {
    <div class="empty">
      <Icon name={icons.cooking_pot}/>
      <p>"You have nothing on the go."</p>
      <a href="/">"Find a batch to claim"</a>
    </div>
  } else {
    <ul class="list claims">
      for i, claimed in @claims key claimed.batch.stage.id {
        <BatchRow batch={claimed.batch} label="{claimed.recipe.name} batch {i + 1}">
          <About claimed={claimed}/>
        </BatchRow>
      }
    </ul>
  }
}

view About(claimed: Claim) {
  <h2>{claimed.recipe.name}</h2>
  <p>
    "{words.portions(claimed.recipe.batch_size)} for "
    <a href="/banquets/{claimed.banquet_id}">{claimed.banquet.name}</a>
    ", {locale.date(claimed.banquet.date, :month_and_day)}"
  </p>
  if not claimed.recipe.note.is_blank() { <p class="note muted">{claimed.recipe.note}</p> }
  if caution(claimed) is some(text) { <p class="warning">{text}</p> }
}

// A claim is never taken away, so the cook is told when it may no longer be worth making.
fn caution(claimed: Claim) -> Text? {
  match claimed.status {
    :canceled => "This banquet is canceled."
    :over => "This banquet is over."
    :open if claimed.surplus_batches > 0 => "The kitchen now has {words.batches(claimed.surplus_batches)} more than it needs. If you haven't begun, you could give one back."
    :open => none
  }
}
