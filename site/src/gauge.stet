// A bar with a cell for each batch, and a mark where the wanted portions end.
import ../../share/tally { Tally }

// Beyond this, the cells would be too thin to count.
const most_cells = 40

pub view Gauge(tally: Tally, made: Int) {
  live claimed = tally.started - made
  live needed = tally.still_needed()
  live total = tally.started + @needed

  <div class="gauge" aria-hidden="true">
    if @total > 0 {
      <span class="made" style.width="{percent(made, @total)}%"></span>
      <span class="claimed" style.width="{percent(@claimed, @total)}%"></span>
      if @total <= most_cells {
        <span class="cells" style.background-size="{percent(1, @total)}% 100%"></span>
      }
      <span
        class="mark"
        style.inset-inline-start="{percent(tally.portions, @total * tally.batch_size)}%"
      ></span>
    }
  </div>
  <ul class="legend">
    <li class="made">"{made.with_commas()} made"</li>
    <li class="claimed">"{@claimed.with_commas()} claimed"</li>
    <li>"{@needed.with_commas()} unclaimed"</li>
  </ul>
}

fn percent(part: Int, whole: Int) -> F64 { F64(part) * 100.0 / F64(whole) }
