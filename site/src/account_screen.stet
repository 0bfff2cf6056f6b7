// A user's own account.
import editing { Draft }
import widgets/toasts
import ../../src/account { Me }
import ./forms { Field }
import ./layout { Shell }

view AccountScreen() at "/account" in Shell {
  live me = await Server.account.me()

  <title>"Your account"</title>
  <h1>"Your account"</h1>
  <NameForm key={@me.id} me={@me}/>
  <PasswordForm/>
}

view NameForm(me: Me) {
  var draft = Draft.of(me.name)

  <form
    class="card narrow-form"
    edits={edit @draft}
    key={me.id}
    on.submit={
      await Server.account.rename(form)
      toasts.show("Your name has been saved.", kind: :success)
    }
  >
    <Field label="Your name, and call sign if you have one" value={edit @draft} required/>
    <button>"Save name"</button>
  </form>
}

view PasswordForm() {
  var is_changed = false

  <form
    class="card narrow-form"
    on.submit={
      @is_changed = false
      await Server.account.change_password(form)
      form.reset()
      @is_changed = true
    }
  >
    <Field
      label="Current password"
      name="old_password"
      type="password"
      required
      autocomplete="current-password"
    />
    <Field
      label="New password"
      name="new_password"
      type="password"
      required
      autocomplete="new-password"
    />
    <button>"Change password"</button>
    <p role="status">
      if @is_changed { "Your password has been changed." }
    </p>
  </form>
}
