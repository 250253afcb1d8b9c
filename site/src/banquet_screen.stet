// One banquet.
import locale
import widgets/tabs
import ../../share/demand
import ../../src/board
import ./counts { GuestCounts }
import ./history { History }
import ./layout { Shell }
import ./prep_list { PrepList }
import ./words

table Tab | title: Str {
  prep    | "Prep list"
  counts  | "Guest counts"
  history | "History"
}

view BanquetScreen(id: Text, edit tab: Tab = :prep) at "/banquets/{id}" in Shell {
  live board = await Server.board.get(id)
  live details = @board.details
  live offered = Tab.all.filter(it => it != :counts or @board.may_plan)
  live shown = if @offered.has(@tab) { @tab } else { Tab.prep }

  <title>{@details.name}</title>
  <header>
    <hgroup>
      <h1>{@details.name}</h1>
      <p>
        "{locale.date(@details.date, :full)} · {words.guests(demand.all_guests(@board.menus))}"
        if not @details.note.is_blank() { " · {@details.note}" }
      </p>
    </hgroup>
  </header>
  <tabs.Tabs
    id="banquet"
    aria-label="Banquet"
    items={@offered}
    selected={@shown}
    on.select={@tab = value}
  >
    view label(it) { {it.title} }
  </tabs.Tabs>
  <tabs.Panel id="banquet" class="stack panel">
    match @shown {
      :prep => <PrepList board={@board}/>
      :counts => <GuestCounts board={@board}/>
      :history => <History banquet_id={id}/>
    }
  </tabs.Panel>
}
