// One batch, with the buttons for whoever may change it.
import calls
import widgets/dialog
import widgets/relative_time { RelativeTime }
import widgets/toasts
import ../../src/batches { ListedBatch }

// `label` tells this batch from the others on the screen, as in "Jus batch 2".
pub view BatchRow(batch: ListedBatch, label: Str, children: view()) {
  live is_made = batch.stage.is_made
  live decision = calls.deciding_on(batch.stage)
  live checking = calls.deciding_on(batch.doubt)

  <li class="batch" tabindex="-1">
    <div>
      children()
      <small>
        if @is_made { "made " } else { "claimed " }
        <RelativeTime at={batch.since} is_past={true}/>
      </small>
      if batch.doubt is some(doubt) {
        <p class="doubt warning">
          match doubt {
            :cook_disabled => "{batch.cook}'s account is disabled"
            :put_off(_) => "Made before the banquet was put off"
          }
        </p>
      }
    </div>
    if batch.may_change {
      verb = if @is_made { "Throw out" } else { "Give back" }
      <button
        class="ghost small"
        aria-label="{verb} {label}"
        on.click={
          if await confirm_removal(batch, verb) { await Server.batches.remove(@decision.seen) }
        }
      >
        {verb}
      </button>
      if @is_made {
        <button
          class="ghost small"
          aria-label="Not made yet: {label}"
          on.click={await Server.batches.set_made(batch.stage.id, false)}
        >
          "Not made yet"
        </button>
      } else {
        <button class="small" aria-label="Mark made: {label}" on.click={mark_made(batch.stage.id)}>
          "Mark made"
        </button>
      }
    }
    if batch.may_check and batch.doubt is some(:put_off(_)) {
      <button
        class="small"
        aria-label="Still good: {label}"
        on.click={await Server.batches.mark_still_good(batch.stage.id, @checking.seen)}
      >
        "Still good"
      </button>
    }
  </li>
}

// The row leaves its list once it's made, so this isn't one of the view's handlers.
action mark_made(id: Text) {
  restart if running for id

  await Server.batches.set_made(id, true)
  if await toasts.show_with_button("Marked made.", "Undo", kind: :success) {
    await Server.batches.set_made(id, false)
  }
}

fn confirm_removal(batch: ListedBatch, verb: Str) -> Bool {
  whose = if batch.is_mine { "your" } else { "{batch.cook}'s" }
  await dialog.confirm(
    "{verb} {whose} batch?",
    detail: "It will stop counting. If the guests need it, it goes back on the list.",
    accept: verb,
    decline: "Keep it",
    is_destructive: true,
  )
}
