// A banquet's title, its menu of changes, and a notice if it's canceled or over.
import calls
import icons { Icon }
import widgets/dialog
import widgets/menus { Menu, MenuItem }
import ../../share/demand
import ../../src/banquets
import ../../src/board { Board }
import ./banquet_forms { BanquetDialog, NewBanquetDialog }
import ./words

pub view BanquetHeader(board: Board) {
  live decision = calls.deciding_on(board.details)
  var is_editing = false
  var is_copying = false

  fn cancel() {
    is_sure = await dialog.confirm(
      "Cancel {board.details.name}?",
      detail: "Nobody will be able to claim another batch. Those already claimed or made are kept.",
      accept: "Cancel it",
      decline: "Keep it",
      is_destructive: true,
    )

    if is_sure {
      await Server.banquets.set_canceled(board.id, @decision.seen, true)
    }
  }

  <header>
    <hgroup>
      <h1>{board.details.name}</h1>
      <p>{words.occasion(board.details, demand.all_guests(board.menus))}</p>
    </hgroup>
    if board.may_plan or board.may_copy {
      <Menu class="icon" aria-label="More">
        view label() { <Icon name={icons.ellipsis}/> }
        if board.may_plan {
          <MenuItem on.click={@is_editing = true}>"Edit name or date"</MenuItem>
        }
        if board.may_copy {
          <MenuItem on.click={@is_copying = true}>"Copy as a new banquet"</MenuItem>
        }
        if board.may_plan {
          <MenuItem on.click={await cancel()}>"Cancel banquet"</MenuItem>
        }
      </Menu>
    }
  </header>
  match board.status {
    :open => {}
    :over => <p class="alert">"This banquet is over. Its list is kept as it was."</p>
    :canceled => <div class="alert warning">
      <p>"This banquet is canceled, so don't start any more batches."</p>
      if board.may_restore {
        <button
          class="small end"
          on.click={await Server.banquets.set_canceled(board.id, @decision.seen, false)}
        >
          "Restore"
        </button>
      }
    </div>
  }
  if @is_copying {
    <NewBanquetDialog copied_id={board.id} on.close={@is_copying = false}/>
  }
  if @is_editing {
    <BanquetDialog id={board.id} details={board.details} on.close={@is_editing = false}/>
  }
}
