// A user's own account.
import editing { Draft }
import widgets/toasts
import ../../src/account { Me }
import ../../src/leave
import ./layout { Field, Shell }
import ./leave_card { LeaveCard }

view AccountScreen() at "/account" in Shell {
  live me = await Server.account.me()
  live spells = await Server.leave.mine()

  <title>"Your account"</title>
  <main class="flow narrow">
    <h1>"Your account"</h1>
    <NameForm me={@me}/>
    <MailSwitch me={@me}/>
    <LeaveCard spells={@spells}/>
    <PasswordForm/>
  </main>
}

view NameForm(me: Me) {
  var draft = Draft.of(me.name)

  <form
    class="card"
    edits={edit @draft}
    key={me.id}
    on.submit={
      await Server.account.rename(form)
      toasts.show("Your name has been saved.", kind: :success)
    }
  >
    <Field label="Your name" value={edit @draft} required autocomplete="name"/>
    <button>"Save name"</button>
  </form>
}

view MailSwitch(me: Me) {
  <div class="card">
    <label>
      <input
        type="checkbox"
        role="switch"
        checked={me.wants_mail}
        on.change={await Server.account.set_wants_mail(checked)}
      />
      "Email me about my topics"
    </label>
    <small class="muted">
      "You'll hear when it's your turn, when you're ticked as present, and when something is decided."
    </small>
  </div>
}

view PasswordForm() {
  var is_changed = false

  <form
    class="card"
    on.submit={
      @is_changed = false
      await Server.account.change_password(form)
      form.reset()
      @is_changed = true
    }
  >
    <Field
      label="Current password"
      name="old_password"
      type="password"
      required
      autocomplete="current-password"
    />
    <Field
      label="New password"
      name="new_password"
      type="password"
      required
      autocomplete="new-password"
    />
    <button>"Change password"</button>
    <p role="status">
      if @is_changed { "Your password has been changed." }
    </p>
  </form>
}
