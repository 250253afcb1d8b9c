// The forms that add a banquet and edit one.
import editing { Draft }
import router
import widgets/dialog { Dialog }
import ../../src/banquets { Details }
import ../../src/templates
import ./layout { Field }

// With `copied_id`, it starts with that banquet's menus and preparations.
pub view NewBanquetDialog(copied_id: Text? = none, on.close) {
  var draft = Draft<Details>.blank()

  <Dialog aria-label="New banquet" on.close={on.close()}>
    <form
      edits={edit @draft}
      key="new"
      on.submit={
        id = match copied_id {
          some(original) => await Server.templates.copy_banquet(original, form)
          none => await Server.banquets.add(form)
        }
        router.push("/banquets/{id}?tab=counts")
      }
    >
      <h2>"New banquet"</h2>
      if copied_id is not none {
        <p class="muted">"It gets the same menus and preparations, with every count at 0."</p>
      }
      <BanquetFields details={edit @draft}/>
      <footer>
        <button type="button" on.click={on.close()}>"Cancel"</button>
        <button class="primary">"Add banquet"</button>
      </footer>
    </form>
  </Dialog>
}

pub view BanquetDialog(id: Text, details: Details, on.close) {
  var draft = Draft.of(details)

  <Dialog aria-label="Edit banquet" on.close={on.close()}>
    <form
      edits={edit @draft}
      key={id}
      on.submit={
        await Server.banquets.update(id, form)
        on.close()
      }
    >
      <h2>"Edit banquet"</h2>
      <BanquetFields details={edit @draft}/>
      <footer>
        <button type="button" on.click={on.close()}>"Cancel"</button>
        <button class="primary">"Save"</button>
      </footer>
    </form>
  </Dialog>
}

view BanquetFields(edit details: Draft<Details>) {
  <Field label="Name" value={edit @details.name} required autocomplete="off"/>
  <Field label="Date" type="date" value={edit @details.date} required/>
  <Field label="Room, time or other notes" value={edit @details.note} autocomplete="off"/>
}
