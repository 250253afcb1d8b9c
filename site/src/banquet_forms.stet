// The form that adds a banquet.
import router
import widgets/dialog { Dialog }
import ../../src/banquets
import ./layout { Field }

pub view NewBanquetDialog(on.close) {
  <Dialog aria-label="New banquet" on.close={on.close()}>
    <form
      on.submit={
        id = await Server.banquets.add(form)
        router.push("/banquets/{id}")
      }
    >
      <h2>"New banquet"</h2>
      <Field label="Name" name="name" required autocomplete="off"/>
      <Field label="Date" name="date" type="date" required/>
      <Field label="Room, time or other notes" name="note" autocomplete="off"/>
      <footer>
        <button type="button" on.click={on.close()}>"Cancel"</button>
        <button class="primary">"Add banquet"</button>
      </footer>
    </form>
  </Dialog>
}
