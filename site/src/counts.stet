// Where the coordinator changes how many guests want each menu.
import drafts
import editing { Draft }
import icons { Icon }
import locale
import widgets/toasts
import ../../share/demand { Menu, Need }
import ../../share/effects
import ../../share/limit
import ../../share/values { Guests }
import ../../src/board { Board }
import ../../src/menus { Counts }
import ./effect_list { EffectList }
import ./layout { Field }
import ./menu_forms { MenuDialog, NewMenuForm }
import ./words

pub view GuestCounts(board: Board) {
  var edited_id: Text? = none

  // A form holds what's typed while it waits, and then enters it with no regard to what had been
  // selected, so 40 over 46 could give 4640. Each save therefore replaces the form. The typing then
  // has nowhere to go, and the page says that it wasn't taken.
  var saves = 0

  // A form that appeared during an earlier one's save would take that for someone else's change.
  var is_behind = not Server.menus.set_counts.pending.is_empty()

  task catch_up {
    await until Server.menus.set_counts.pending.is_empty()
    @is_behind = false
  }

  if board.menus.is_empty() {
    <p class="empty">"Add the menus that guests can choose from, such as beef, fish and vegan."</p>
  } else if @is_behind {
    <p class="empty" role="status">"Saving the counts…"</p>
  } else {
    <CountsForm
      key={@saves}
      board={board}
      on.edit_menu={@edited_id = value}
      on.saved={@saves += 1}
    />
  }
  <section tabindex="-1">
    <h2>"Add a menu"</h2>
    <NewMenuForm banquet_id={board.id}/>
  </section>
  if board.menus.first_where(it => @edited_id == it.id) is some(menu) {
    <MenuDialog banquet_id={board.id} menu={menu} on.close={@edited_id = none}/>
  }
}

view CountsForm(board: Board, on.edit_menu: Text, on.saved) {
  var draft = Draft.of(board.counts)
  live typed = board.menus.map(menu => as_typed(menu, @draft))
  live fits = limit.fits(board.lines, @typed)
  live needs = if @fits { demand.needs(board.lines, @typed) } else { [] }

  <form
    class="counts-form"
    edits={edit @draft}
    key={board.id}
    on.submit={
      // A count that was typed for a menu that has since gone isn't shown, and can't be saved.
      @draft.menus.retain(count => board.menus.any(menu => count.menu_id.value() == menu.id))
      await Server.menus.set_counts(board.id, form)
      form.reset()
      on.saved()
      toasts.show("The kitchen has the new counts.", kind: :success)
    }
  >
    <div class="stack">
      <ul class="counts">
        for i, count in @draft.menus {
          menu = board.menus.first_where(it => count.menu_id.value() == it.id) else continue
          <CountRow
            menu={menu}
            room={if @fits { room(menu, @needs) } else { "" }}
            guests={edit @draft.menus[i].guests}
            on.edit={on.edit_menu(menu.id)}
          />
        }
      </ul>
      <p class="muted hint">
        "Room is how many guests could be added to these numbers before the list needs another batch. "
        "Menus that share a preparation share its room."
      </p>
    </div>
    <div class="card stack preview">
      <h2>"What this changes"</h2>
      if @fits {
        <Preview board={board} typed={@typed}/>
      } else {
        <p role="status" class="warning">{limit.refusal()}</p>
      }
      <Field label="Reason, if there is one" name="reason" autocomplete="off"/>
      <drafts.Autosave name="counts"/>
      <button class="primary" disabled={@draft.value() == board.counts}>"Save counts"</button>
    </div>
  </form>
}

view CountRow(menu: Menu, room: Str, edit guests: Draft<Guests>, on.edit) {
  <li>
    <div class="menu-name">
      <strong>{menu.name}</strong>
      <button
        type="button"
        class="ghost icon small"
        aria-label="Edit {menu.name}"
        on.click={on.edit()}
      >
        <Icon name={icons.pencil}/>
      </button>
      if @guests.value() != menu.guests {
        <span class="badge warning">"was {menu.guests.with_commas()}"</span>
      }
    </div>
    <Stepper menu={menu} guests={edit @guests}/>
    <p class="room muted">{room}</p>
  </li>
}

// A count that isn't a number yet is taken to be as it was saved.
fn as_typed(menu: Menu, draft: Draft<Counts>) -> Menu {
  at = draft.menus.find_where(count => count.menu_id.value() == menu.id) else return menu
  Menu { ..menu, guests: draft.menus[at].guests.value() else menu.guests }
}

fn room(menu: Menu, needs: [Need]) -> Text {
  guests = demand.room_for(menu, needs) else return "No preparations are listed for this menu"
  tightest = needs.filter(need => need.room_for(menu) == guests)
  "{words.room(guests)} · limited by {locale.list(tightest.map(it => Text(it.line.recipe.name)))}"
}

view Preview(board: Board, typed: List<Menu>) {
  live changed = effects.of_change(board.lines, board.menus, typed)
  live unlisted = demand.unlisted_menus(typed, board.lines)
  live to_check = board.batches.count(batch => batch.doubt is not none)

  <div role="status" class="stack">
    if typed == board.menus {
      <p class="muted">
        "Try a number to see what the kitchen would have to make. Nothing changes until you save."
      </p>
    } else {
      <p class="total">
        "{demand.all_guests(board.menus).with_commas()} → {words.guests(demand.all_guests(typed))}"
      </p>
      if not @changed.is_empty() { <EffectList effects={@changed}/> }
      if not @unlisted.is_empty() {
        <p class="warning">{words.nothing_listed(@unlisted)}</p>
      } else if @changed.is_empty() {
        <p>
          if @to_check == 0 { "The same batches cover it." } else { "It needs the same batches." }
        </p>
      }
      if @to_check > 0 {
        <p class="warning">"The kitchen has {words.to_check(@to_check)}."</p>
      }
    }
  </div>
}

view Stepper(menu: Menu, edit guests: Draft<Guests>) {
  fn step(change: Int) {
    if Guests.of((@guests.value() else menu.guests) + change) is some(next) { @guests.set(next) }
  }

  <div class="stepper">
    <button type="button" class="icon" aria-label="One fewer for {menu.name}" on.click={step(-1)}>
      <Icon name={icons.minus}/>
    </button>
    <input aria-label="Guests for {menu.name}" inputmode="numeric" value={edit @guests} required/>
    <button type="button" class="icon" aria-label="One more for {menu.name}" on.click={step(1)}>
      <Icon name={icons.plus}/>
    </button>
  </div>
}
