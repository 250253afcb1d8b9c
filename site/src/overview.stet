// The figures above the prep list: its totals, and each menu's guests and room.
import ../../share/demand { Menu, Need }
import ../../src/board { Board }
import ./words

pub view Overview(board: Board, needs: List<Need>) {
  if not board.lines.is_empty() { <Totals board={board} needs={needs}/> }
  <ul class="menus" aria-label="Menus">
    for menu in board.menus { <MenuCount menu={menu} board={board} needs={needs}/> }
  </ul>
}

view Totals(board: Board, needs: List<Need>) {
  live tallies = needs.map(need => need.tally())
  live made = board.batches.count(batch => batch.stage.is_made)

  <dl class="stats">
    <Total
      label={if board.status is :open { "Batches to start" } else { "Not started" }}
      count={@tallies.sum(it => it.still_needed())}
    />
    <Total label="Claimed" count={board.batches.size - @made}/>
    <Total label="Made" count={@made}/>
    <Total label="To spare" count={@tallies.sum(it => it.surplus_batches())}/>
  </dl>
}

view Total(label: Str, count: Int) {
  <div><dt>{label}</dt><dd>{count.with_commas()}</dd></div>
}

view MenuCount(menu: Menu, board: Board, needs: List<Need>) {
  <li>
    <p>"{menu.name} "<strong>{menu.guests.with_commas()}</strong></p>
    if board.status is :open {
      match demand.room_for(menu, needs) {
        some(guests) => <small class="muted">{words.room(guests)}</small>
        none => <small class="warning">"No preparations yet"</small>
      }
    }
  </li>
}
