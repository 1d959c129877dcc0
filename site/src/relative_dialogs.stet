// The dialogs in which the keeper adds, edits and removes a relative.
import calls
import editing { Draft }
import widgets/dialog
import ../../src/family { Contact, Member }
import ./layout { Field }

pub view AddRelative(on.close) {
  var draft = Draft<Contact>.blank()

  <dialog.Dialog aria-label="Add a relative" on.close={on.close()}>
    <form
      edits={edit @draft}
      key={1}
      on.submit={
        _ = await Server.family.add(form)
        form.reset()
        await on.close()
      }
    >
      <h2>"Add a relative"</h2>
      <ContactFields contact={edit @draft}/>
      <footer>
        <button type="button" on.click={on.close()}>"Cancel"</button>
        <button class="primary">"Add"</button>
      </footer>
    </form>
  </dialog.Dialog>
}

pub view EditRelative(member: Member, on.close) {
  var draft = Draft.of(member.contact)
  live decision = calls.deciding_on(member)

  fn remove() {
    question = "Remove {member.contact.name}?"
    detail = "They'll no longer be able to read your book."
    if await dialog.confirm(question, detail, accept: "Remove", is_destructive: true) {
      await Server.family.remove(@decision.seen)
    }
  }

  <dialog.Dialog aria-label="Edit a relative" on.close={on.close()}>
    <form
      edits={edit @draft}
      key={member.id}
      on.submit={
        await Server.family.update(member.id, form)
        await on.close()
      }
    >
      <h2>{member.contact.name}</h2>
      <ContactFields contact={edit @draft}/>
      <footer>
        <button type="button" class="ghost danger apart" on.click={await remove()}>
          "Remove from the book"
        </button>
        <button type="button" on.click={on.close()}>"Cancel"</button>
        <button class="primary">"Save"</button>
      </footer>
    </form>
  </dialog.Dialog>
}

view ContactFields(edit contact: Draft<Contact>) {
  <Field label="Their name" value={edit @contact.name} required autofocus autocomplete="off"/>
  <Field label="Their email" type="email" value={edit @contact.email} autocomplete="off"/>
  <p class="muted">
    "Whoever has this address can read their edition at once. Leave it blank until you've previewed that, or clear it to take the book back."
  </p>
}
