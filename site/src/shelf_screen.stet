// The first screen, which has the book that someone keeps and those that they may read.
import locale
import router
import widgets/toasts
import ../../share/cover { Cover }
import ../../src/books { Front }
import ../../src/editions
import ./book_cover { BookCover }
import ./layout { Field, Shell }

view ShelfScreen() at "/" in Shell {
  live shelf = await Server.books.shelf()

  <title>"Your shelf"</title>
  <main class="flow">
    <h1>"Your shelf"</h1>
    if @shelf.own is none and @shelf.shared.is_empty() {
      <EmptyShelf put_away_count={@shelf.put_away.size}/>
    }
    <ul class="shelf">
      if @shelf.own is some(own) { <ShelvedBook front={own} keeper="you"/> }
      for front in @shelf.shared {
        <ShelvedBook front={front} keeper={front.keeper_name}>
          <PutAwayButton front={front}/>
        </ShelvedBook>
      }
    </ul>
    if @shelf.own is none { <StartForm/> }
  </main>
}

view EmptyShelf(put_away_count: Size) {
  <p class="muted">
    match put_away_count {
      0 => "When a relative adds your email address to their scrapbook, you'll find it here."
      1 => "You have a book put away. You can put it back from "
      else => "You have {put_away_count} books put away. You can put them back from "
    }
    if put_away_count > 0 { <a href="/account">"your account"</a>"." }
  </p>
}

view ShelvedBook(front: Front, keeper: Str, children: view()) {
  live last_written = Server.editions.last_written(front.id)

  <li>
    <a href="/books/{front.id}" aria-label="{front.cover.title}, kept by {keeper}">
      <BookCover cover={front.cover} byline="Kept by {keeper}"/>
    </a>
    if @last_written is some(some(day)) {
      <p class="last-written muted">"Last written {locale.date(day)}"</p>
    }
    children()
  </li>
}

view PutAwayButton(front: Front) {
  fn put_away() {
    await Server.books.set_put_away(front.id, true)
    toasts.show("Put away. You can put it back from your account.", kind: :success)
  }

  <button
    class="small"
    aria-label="Put away {front.cover.title}, kept by {front.keeper_name}"
    on.click={await put_away()}
  >
    "Put away"
  </button>
}

view StartForm() {
  fn start(cover: Cover) {
    await Server.books.start(locale.zone_name() else "UTC", cover)
    router.push("/items")
  }

  <form class="card start" on.submit={await start(form)}>
    <hgroup>
      <h2>"Keep a scrapbook of your own"</h2>
      <p>"Write down your stories, recipes and notes, and choose who may read each one."</p>
    </hgroup>
    <Field label="What will you call it?" name="title" placeholder="From Nana's Kitchen" required/>
    <footer><button class="primary">"Start my scrapbook"</button></footer>
  </form>
}
