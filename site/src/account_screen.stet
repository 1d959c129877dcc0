// A user's own account.
import ../../src/account
import ../../src/books { Front }
import ./layout { Field, Shell }

view AccountScreen() at "/account" in Shell {
  live name = await Server.account.my_name()
  live shelf = await Server.books.shelf()

  <title>"Your account"</title>
  <main class="flow narrow">
    <hgroup><h1>"Your account"</h1><p>{@name}</p></hgroup>
    <PasswordForm/>
    if not @shelf.put_away.is_empty() { <PutAwayBooks fronts={@shelf.put_away}/> }
  </main>
}

view PutAwayBooks(fronts: [Front]) {
  <section>
    <h2>"Books that you've put away"</h2>
    <ul class="list put-away">
      for front in fronts {
        <li>
          <div>
            <a href="/books/{front.id}">{front.cover.title}</a>
            <small>"Kept by {front.keeper_name}"</small>
          </div>
          <button
            class="small"
            aria-label="Put back {front.cover.title}, kept by {front.keeper_name}"
            on.click={await Server.books.set_put_away(front.id, false)}
          >
            "Put back"
          </button>
        </li>
      }
    </ul>
  </section>
}

view PasswordForm() {
  var is_changed = false

  <form
    class="card"
    on.submit={
      @is_changed = false
      await Server.account.change_password(form)
      form.reset()
      @is_changed = true
    }
  >
    <Field
      label="Current password"
      name="old_password"
      type="password"
      required
      autocomplete="current-password"
    />
    <Field
      label="New password"
      name="new_password"
      type="password"
      required
      autocomplete="new-password"
    />
    <button class="primary">"Change password"</button>
    <p role="status">
      if @is_changed { "Your password has been changed." }
    </p>
  </form>
}
