// A banquet's history, and the notice of its latest change of counts.
import icons { Icon }
import locale
import widgets/relative_time { RelativeTime }
import ../../share/events { BatchStep, CountChange, Event }
import ../../src/history { ListedEntry }
import ./effect_list { EffectList }
import ./words

pub view History(banquet_id: Text) {
  var only_counts = false
  var before: Text? = none
  live loaded = Server.history.list(banquet_id, @only_counts, @before)

  <label>
    <input type="checkbox" role="switch" checked={edit @only_counts} on.change={@before = none}/>
    "Only changes to the counts"
  </label>
  if @loaded is some(page) {
    if page.entries.is_empty() { <p class="empty">"The counts haven't changed yet."</p> }
    <ol class="list history">
      for entry in page.entries { <EntryRow entry={entry}/> }
    </ol>
    <div class="row">
      if @before is not none { <button on.click={@before = none}>"Newest"</button> }
      if page.older is some(older) {
        <button class="end" on.click={@before = older}>"Older"</button>
      }
    </div>
  }
}

view EntryRow(entry: ListedEntry) {
  <li>
    <span class="when muted">{locale.date_time(entry.at)}</span>
    <div class="what">
      <p><strong>{entry.person}</strong>" {describe(entry.event)}"</p>
      if entry.event is :counts_changed(change) { <Consequences change={change}/> }
    </div>
  </li>
}

// Tells a cook why the list isn't as they last saw it.
pub view LatestChange(entry: ListedEntry) {
  if entry.event is :counts_changed(change) {
    <aside class="latest" role="status">
      <Icon name={icons.bell_ring}/>
      <div class="what">
        <p>
          <strong>{entry.person}</strong>
          " {describe(entry.event)} · "
          <RelativeTime at={entry.at} is_past={true}/>
        </p>
        <Consequences change={change}/>
      </div>
    </aside>
  }
}

view Consequences(change: CountChange) {
  if not change.reason.is_blank() { <p class="reason muted">"“{change.reason}”"</p> }
  <EffectList effects={change.effects}/>
}

fn describe(event: Event) -> Text {
  match event {
    :banquet_added => "added the banquet"
    :banquet_edited => "edited the banquet's name or notes"
    :banquet_moved(before, after) =>
      "moved the banquet from {locale.date(before)} to {locale.date(after)}"
    :banquet_canceled => "canceled the banquet"
    :banquet_restored => "restored the banquet"
    :menu_added(name, guests) => "added the menu {name}, with {words.guests(guests)}"
    :menu_renamed(before, after) => "renamed the menu {before} to {after}"
    :menu_removed(name) => "removed the menu {name}"
    :counts_changed(change) => "changed {describe_counts(change)}"
    :preparation_added(name) => "put {name} on the list"
    :preparation_changed(name) | :portions_changed(name) => "edited {name}"
    :preparation_renamed(before, after) => "renamed {before} to {after}"
    :preparation_removed(name) => "took {name} off the list"
    :batch(step, preparation, none) => describe_step(step, "a batch of {preparation}")
    :batch(step, preparation, some(cook)) => describe_step(step, "{cook}'s batch of {preparation}")
    :lost_cleared(preparation, portions) => "cleared {words.lost(portions)} of {preparation}"
  }
}

fn describe_counts(change: CountChange) -> Text {
  locale.list(change.menus.map(it => {
    "{it.menu} from {it.before.with_commas()} to {it.after.with_commas()}"
  }))
}

fn describe_step(step: BatchStep, batch: Str) -> Text {
  match step {
    :claimed => "claimed {batch}"
    :made => "marked {batch} made"
    :unmade => "marked {batch} not made yet"
    :given_back => "gave back {batch}"
    :thrown_out => "threw out {batch}"
    :still_good => "marked {batch} still good"
  }
}
