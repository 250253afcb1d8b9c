// Where the coordinator changes how many guests want each menu.
import editing { Draft }
import icons { Icon }
import widgets/toasts
import ../../share/demand { Menu }
import ../../share/values { Guests }
import ../../src/board { Board }
import ../../src/menus
import ./menu_forms { MenuDialog, NewMenuForm }

pub view GuestCounts(board: Board) {
  var edited_id: Text? = none

  if board.menus.is_empty() {
    <p class="empty">"Add the menus that guests can choose from, such as beef, fish and vegan."</p>
  } else {
    <CountsForm board={board} on.edit_menu={@edited_id = value}/>
  }
  <section>
    <h2>"Add a menu"</h2>
    <NewMenuForm banquet_id={board.id}/>
  </section>
  if board.menus.first_where(it => @edited_id == it.id) is some(menu) {
    <MenuDialog banquet_id={board.id} menu={menu} on.close={@edited_id = none}/>
  }
}

view CountsForm(board: Board, on.edit_menu: Text) {
  var draft = Draft.of(board.counts)

  <form
    edits={edit @draft}
    key={board.id}
    on.submit={
      await Server.menus.set_counts(board.id, form)
      toasts.show("The kitchen has the new counts.", kind: :success)
    }
  >
    <ul class="list counts">
      for i, count in @draft.menus {
        menu = board.menus.first_where(it => some(it.id) == count.menu_id.value()) else continue
        <li>
          <div><strong>{menu.name}</strong></div>
          <Stepper menu={menu} guests={edit @draft.menus[i].guests}/>
          <button
            type="button"
            class="ghost icon"
            aria-label="Edit {menu.name}"
            on.click={on.edit_menu(menu.id)}
          >
            <Icon name={icons.pencil}/>
          </button>
        </li>
      }
    </ul>
    <footer><button class="primary">"Save counts"</button></footer>
  </form>
}

view Stepper(menu: Menu, edit guests: Draft<Guests>) {
  fn step(change: Int) {
    if Guests.of((@guests.value() else menu.guests) + change) is some(next) { @guests.set(next) }
  }

  <div class="stepper">
    <button type="button" class="icon" aria-label="One fewer for {menu.name}" on.click={step(-1)}>
      <Icon name={icons.minus}/>
    </button>
    <input aria-label="Guests for {menu.name}" inputmode="numeric" value={edit @guests} required/>
    <button type="button" class="icon" aria-label="One more for {menu.name}" on.click={step(1)}>
      <Icon name={icons.plus}/>
    </button>
  </div>
}
