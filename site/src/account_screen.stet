// A user's own account.
import editing { Draft }
import widgets/toasts
import ../../src/account
import ./layout { BusyNote, Field, Shell }

view AccountScreen() at "/account" in Shell {
  live me = await Server.account.me()

  <title>"Your account"</title>
  <hgroup><h1>"Your account"</h1><p>"You're a {@me.role.name}."</p></hgroup>
  <NameForm name={@me.name}/>
  <PasswordForm/>
}

view NameForm(name: account.UserName) {
  var draft = Draft.of(name)
  var saves = 0  // Each one replaces the form, as counts.stet explains.

  <form
    class="card short-form"
    edits={edit @draft}
    key={@saves}
    on.submit={
      await Server.account.rename(form)
      @saves += 1
      toasts.show("Your name has been changed.", kind: :success)
    }
  >
    <Field
      label="Your name, as the kitchen sees it"
      value={edit @draft}
      required
      autocomplete="name"
    />
    <button>"Change name"</button>
  </form>
}

view PasswordForm() {
  var is_changed = false
  var saves = 0  // Each one replaces the form, as counts.stet explains.

  <form
    class="card short-form"
    key={@saves}
    on.submit={
      @is_changed = false
      await Server.account.change_password(form)
      form.reset()
      @saves += 1
      @is_changed = true
    }
  >
    <Field
      label="Current password"
      name="old_password"
      type="password"
      required
      autocomplete="current-password"
    />
    <Field
      label="New password"
      name="new_password"
      type="password"
      required
      autocomplete="new-password"
    />
    <button>"Change password"</button>
    <BusyNote/>
    <p role="status">
      if @is_changed { "Your password has been changed." }
    </p>
  </form>
}
