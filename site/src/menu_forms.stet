// Adding, renaming and removing a banquet's menus.
import calls
import editing { Draft }
import widgets/dialog { Dialog }
import ../../share/demand { Menu }
import ../../src/menus
import ./layout { Field }

pub view NewMenuForm(banquet_id: Text) {
  var saves = 0  // Each one replaces the form, as counts.stet explains.

  <form
    class="new-menu"
    key={@saves}
    on.submit={
      await Server.menus.add(banquet_id, form)
      form.reset()
      @saves += 1
    }
  >
    <Field label="Menu" name="name" required autocomplete="off"/>
    <Field label="Guests" name="guests" inputmode="numeric" required autocomplete="off"/>
    <button>"Add menu"</button>
  </form>
}

pub view MenuDialog(banquet_id: Text, menu: Menu, on.close) {
  var draft = Draft.of(menu.name)
  live decision = calls.deciding_on(menu)

  fn remove() {
    going = await Server.menus.preparations_to_agree(banquet_id, menu.id)
    if not going.is_empty() {
      question = removing(menu.name, going.map(it => Text(it.name)))
      if not await dialog.confirm(question, accept: "Remove", is_destructive: true) { return }
    }

    await Server.menus.remove(banquet_id, @decision.seen, going)
  }

  <Dialog aria-label="Edit menu" on.close={on.close()}>
    <form
      edits={edit @draft}
      key={menu.id}
      on.submit={
        await Server.menus.rename(banquet_id, menu.id, form)
        on.close()
      }
    >
      <h2>"Edit menu"</h2>
      <Field label="Name" value={edit @draft} required autocomplete="off"/>
      if menu.guests > 0 {
        <p class="muted">"To remove this menu, first save its count as 0."</p>
      }
      <footer>
        // If this weren't drawn at all, a new count would withdraw its question unanswered.
        <button type="button" class="danger" hidden={menu.guests > 0} on.click={await remove()}>
          "Remove menu"
        </button>
        <button type="button" on.click={on.close()}>"Cancel"</button>
        <button class="primary">"Save"</button>
      </footer>
    </form>
  </Dialog>
}

// `locale.list` would put a comma before the "and".
fn removing(menu: Str, preparations: [Text]) -> Text {
  (others, last) = (preparations[..preparations.size - 1], preparations[preparations.size - 1])
  names = if others.is_empty() { last } else { "{others.join(", ")} and {last}" }
  "Remove {menu}, and take {names} off the list?"
}
