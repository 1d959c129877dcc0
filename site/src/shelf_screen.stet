// The first screen, which has the book that someone keeps and those that they may read.
import locale
import router
import ../../share/cover { Cover }
import ../../src/books { Front }
import ./book_cover { BookCover }
import ./layout { Field, Shell }

view ShelfScreen() at "/" in Shell {
  live shelf = await Server.books.shelf()

  <title>"Your shelf"</title>
  <main class="flow">
    <h1>"Your shelf"</h1>
    if @shelf.own is none and @shelf.shared.is_empty() {
      <p class="muted">
        "When a relative adds your email address to their scrapbook, you'll find it here."
      </p>
    }
    <ul class="shelf">
      if @shelf.own is some(own) { <ShelvedBook front={own} keeper="you"/> }
      for front in @shelf.shared { <ShelvedBook front={front} keeper={front.keeper_name}/> }
    </ul>
    if @shelf.own is none { <StartForm/> }
  </main>
}

view ShelvedBook(front: Front, keeper: Str) {
  <li>
    <a href="/books/{front.id}" aria-label="{front.cover.title}, kept by {keeper}">
      <BookCover cover={front.cover} byline="Kept by {keeper}"/>
    </a>
  </li>
}

view StartForm() {
  fn start(cover: Cover) {
    await Server.books.start(locale.zone_name() else "UTC", cover)
    router.push("/items")
  }

  <form class="card start" on.submit={await start(form)}>
    <hgroup>
      <h2>"Keep a scrapbook of your own"</h2>
      <p>"Write down your stories, recipes and notes, and choose who may read each one."</p>
    </hgroup>
    <Field label="What will you call it?" name="title" placeholder="From Nana's Kitchen" required/>
    <footer><button class="primary">"Start my scrapbook"</button></footer>
  </form>
}
