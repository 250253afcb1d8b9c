// One banquet.
import locale
import ../../src/board
import ./counts { GuestCounts }
import ./layout { Shell }
import ./words

view BanquetScreen(id: Text) at "/banquets/{id}" in Shell {
  live board = await Server.board.get(id)
  live details = @board.details

  <title>{@details.name}</title>
  <header>
    <hgroup>
      <h1>{@details.name}</h1>
      <p>
        "{locale.date(@details.date, :full)} · {words.guests(@board.menus.sum(menu => Int(menu.guests)))}"
        if not @details.note.is_blank() { " · {@details.note}" }
      </p>
    </hgroup>
  </header>
  if @board.may_plan { <GuestCounts board={@board}/> }
}
