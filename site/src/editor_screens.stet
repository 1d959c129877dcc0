// Where the keeper writes a new item, or changes one.
import calls
import drafts
import editing { Draft }
import form_state
import icons { Icon }
import router
import widgets/dialog
import widgets/toasts
import ../../share/writing { Kind }
import ../../src/family { Member }
import ../../src/items { Details, Outline }
import ./first_save { SaveButton, StopNotice }
import ./forecast { Forecast }
import ./kinds { KindIcon }
import ./layout { Field, Shell }
import ./sharing_fields { AudienceFields, ChapterField, ReferenceFields, SurpriseFields }
import ./targets

// Nobody is chosen to read it, so that a secret isn't shared by an oversight.
view NewItemScreen() at "/items/new" in Shell {
  live outline = await Server.items.outline()
  live members = await Server.family.list()
  var draft = Draft<Details>.blank().preset((edit new) => {
    new.kind.set(:story)
    new.sharing.audience.set(:keeper_only)
  })

  <title>"Write something new"</title>
  <main class="flow">
    <h1>"Write something new"</h1>
    <form
      id="editor"
      edits={edit @draft}
      key={1}
      on.submit={
        _ = await Server.items.add(form)
        form.reset()
        leave("Added to your book.")
      }
    >
      <ItemFields draft={edit @draft} saved_id={none} outline={@outline} members={@members}/>
      <drafts.Autosave name="new item"/>
      <footer>
        <CancelButton/>
        <button class="primary">"Add to my book"</button>
      </footer>
    </form>
  </main>
}

view EditItemScreen(id: Text) at "/items/{id}" in Shell {
  live item = await Server.items.one(id)
  live outline = await Server.items.outline()
  live members = await Server.family.list()
  live decision = calls.deciding_on(@item)
  var draft = Draft.of(@item.details)
  var has_unpicked = false
  live saver = first_save.saver(() => @item, @draft.value() != @item.details)

  fn delete() {
    question = "Delete “{@item.details.title}”?"
    detail = "It goes from every edition, and can't be brought back."
    if not await dialog.confirm(question, detail, accept: "Delete", is_destructive: true) { return }
    await Server.items.delete(@decision.seen)
    leave("Deleted.")
  }

  // The browser's history keeps a tab's title, and her readers may borrow this device.
  <title>"Edit an item"</title>
  <main class="flow">
    <h1>{@item.details.title}</h1>
    <form
      id="editor"
      edits={edit @draft}
      key={id}
      on.submit={
        press =
          @saver.count_press(are_fields_valid: @draft.value() is not none and not @has_unpicked)
        await @saver.finish_press(press, form)
        leave("Saved.")
      }
    >
      <ItemFields
        draft={edit @draft}
        saved_id={id}
        outline={@outline}
        members={@members}
        on.unpicked={@has_unpicked = value}
      />
      <drafts.Autosave name="item"/>
      <StopNotice saver={@saver}/>
      <footer>
        <button type="button" class="ghost danger apart" on.click={await delete()}>
          <Icon name={icons.trash_2}/>"Delete this item"
        </button>
        <CancelButton/>
        <SaveButton/>
      </footer>
    </form>
  </main>
}

view CancelButton() {
  <button
    type="button"
    on.click={
      if await may_discard() {
        form.reset()
        router.push("/items")
      }
    }
  >
    "Cancel"
  </button>
}

fn may_discard() -> Bool {
  if not form_state.is_dirty("editor") { return true }
  await dialog.confirm(
    "Throw away what you haven't saved?",
    accept: "Throw it away",
    decline: "Keep writing",
    is_destructive: true,
  )
}

fn leave(news: Str) {
  toasts.show(news, kind: :success)
  router.push("/items")
}

view ItemFields(
  edit draft: Draft<Details>,
  saved_id: Text?,
  outline: Outline,
  members: [Member],
  on.unpicked: Bool,
) {
  live others = targets.list(outline.items, members).filter(target => target.id != saved_id)

  <div class="desk">
    <div class="stack">
      <WritingFields draft={edit @draft}/>
      <ReferenceFields
        ids={edit @draft.sharing.refers_to}
        others={@others}
        text={@draft.body.text()}
        on.unpicked={on.unpicked(value)}
      />
    </div>
    <div class="card stack">
      <ChapterField id={edit @draft.chapter_id} chapters={outline.chapters}/>
      <AudienceFields audience={edit @draft.sharing.audience} members={members}/>
      <SurpriseFields
        surprise={edit @draft.sharing.surprise}
        audience={@draft.sharing.audience.value()}
        members={members}
      />
      if not members.is_empty() and @draft.sharing.value() is some(sharing) {
        <Forecast
          saved_id={saved_id}
          sharing={sharing}
          chapter_id={@draft.chapter_id.value() else none}
          outline={outline}
          members={members}
        />
      }
    </div>
  </div>
}

view WritingFields(edit draft: Draft<Details>) {
  <fieldset class="kinds">
    <legend class="sr-only">"What is it?"</legend>
    for kind in Kind.all {
      <label>
        <input type="radio" name="kind" value={kind.name} checked={edit @draft.kind}/>
        <KindIcon kind={kind}/>
        {kind.label}
      </label>
    }
  </fieldset>
  <div class="columns">
    <Field label="Title" value={edit @draft.title} required/>
    <Field label="When or where (optional)" value={edit @draft.caption} placeholder="Summer 1958"/>
  </div>
  <div>
    <label>
      "Your words" <textarea class="words" value={edit @draft.body} required></textarea>
    </label>
  </div>
}
