// A user's own account.
import editing { Draft }
import ../../src/account
import ./forms { Field }
import ./layout { Shell }

view AccountScreen() at "/account" in Shell {
  live me = await Server.account.me()
  var is_changed = false

  <title>"Your account"</title>
  <header>
    <h1>{@me.name}</h1>
    <button on.click={Server.sign_out("/")}>"Sign out"</button>
  </header>
  <NameForm name={@me.name}/>
  <form
    class="card short"
    on.submit={
      @is_changed = false
      await Server.account.change_password(form)
      form.reset()
      @is_changed = true
    }
  >
    <Field
      label="Current password"
      name="old_password"
      type="password"
      required
      autocomplete="current-password"
    />
    <Field
      label="New password"
      name="new_password"
      type="password"
      required
      autocomplete="new-password"
    />
    <button class="primary">"Change password"</button>
    <p role="status">
      if @is_changed { "Your password has been changed." }
    </p>
  </form>
}

view NameForm(name: account.UserName) {
  var draft = Draft.of(name)

  <form
    class="card short"
    edits={edit @draft}
    key={1}
    on.submit={await Server.account.rename(form)}
  >
    <Field label="Your name" value={edit @draft} required autocomplete="name"/>
    <button>"Save name"</button>
  </form>
}
