// One banquet.
import widgets/tabs
import ../../src/board
import ./banquet_header { BanquetHeader }
import ./counts { GuestCounts }
import ./history { History }
import ./layout { Shell }
import ./prep_list { PrepList }

table Tab | title: Str {
  prep    | "Prep list"
  counts  | "Guest counts"
  history | "History"
}

view BanquetScreen(id: Text, edit tab: Tab = :prep) at "/banquets/{id}" in Shell {
  live board = await Server.board.get(id)
  live offered = Tab.all.filter(it => it != :counts or @board.may_plan)
  live shown = if @offered.has(@tab) { @tab } else { Tab.prep }

  <title>{@board.details.name}</title>
  <BanquetHeader board={@board}/>
  <tabs.Tabs
    id="banquet"
    aria-label="Banquet"
    items={@offered}
    selected={@shown}
    on.select={@tab = value}
  >
    view label(it) { {it.title} }
  </tabs.Tabs>
  <tabs.Panel id="banquet" class="stack panel">
    match @shown {
      :prep => <PrepList board={@board}/>
      :counts => <GuestCounts board={@board}/>
      :history => <History banquet_id={id}/>
    }
  </tabs.Panel>
}
