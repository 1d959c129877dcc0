// The dialogs in which the keeper adds, renames and orders her chapters.
import editing { Draft }
import extra/sortable { Sortable }
import widgets/dialog
import widgets/toasts
import ../../share/chapter { Chapter }
import ../../src/chapters { Naming }
import ./layout { Field }
import ./pending_moves { with_moves }

pub view AddChapter(on.close) {
  var draft = Draft<Naming>.blank()

  <dialog.Dialog aria-label="Add a chapter" on.close={on.close()}>
    <form
      edits={edit @draft}
      key={1}
      on.submit={
        _ = await Server.chapters.add(form)
        form.reset()
        toasts.show("Added as your last chapter.", kind: :success)
        await on.close()
      }
    >
      <h2>"Add a chapter"</h2>
      <Field label="Its title" value={edit @draft.title} required autofocus autocomplete="off"/>
      <p class="muted">"A relative only sees a chapter once it has an item that they can read."</p>
      <footer>
        <button type="button" on.click={on.close()}>"Cancel"</button>
        <button class="primary">"Add"</button>
      </footer>
    </form>
  </dialog.Dialog>
}

// `children` says who would see the new title.
pub view RenameChapter(chapter: Chapter, on.close, children: view()) {
  var draft = Draft.of(Naming { title: chapter.title })

  <dialog.Dialog aria-label="Rename a chapter" on.close={on.close()}>
    <form
      edits={edit @draft}
      key={chapter.id}
      on.submit={
        await Server.chapters.rename(chapter.id, form)
        await on.close()
      }
    >
      <h2>"Rename a chapter"</h2>
      <Field label="Its title" value={edit @draft.title} required autofocus autocomplete="off"/>
      <p class="muted">children()</p>
      <footer>
        <button type="button" on.click={on.close()}>"Cancel"</button>
        <button class="primary">"Save"</button>
      </footer>
    </form>
  </dialog.Dialog>
}

// A chapter can be many screens long on her list, so here each is one short row.
pub view MoveChapters(saved: [Chapter], on.close) {
  live moves = Server.chapters.move.pending.map(call => (call.args.id, call.args.before))
  live ordered = with_moves(saved, @moves, chapter => chapter.id)

  <dialog.Dialog aria-label="Move chapters" on.close={on.close()}>
    <div class="stack">
      <h2>"Move chapters"</h2>
      <p class="muted">"Drag them into order. Each takes its items along."</p>
      <Sortable
        items={@ordered}
        id={chapter => chapter.id}
        name={chapter => Text(chapter.title)}
        label="Chapters"
        on.move={Server.chapters.move(value.id, value.before)}
      >
        view row(chapter) { <b class="chapter-title">{chapter.title}</b> }
      </Sortable>
      <button class="primary" on.click={on.close()}>"Done"</button>
    </div>
  </dialog.Dialog>
}
