// The first screen, which has the book that someone keeps.
import locale
import ../../share/cover { Cover }
import ../../src/books
import ./book_cover { BookCover }
import ./layout { Field, Shell }

view ShelfScreen() at "/" in Shell {
  live shelf = await Server.books.shelf()

  <title>"Your shelf"</title>
  <main class="flow">
    <h1>"Your shelf"</h1>
    <ul class="shelf">
      if @shelf.own is some(own) {
        <li><BookCover cover={own.cover} byline="Kept by you"/></li>
      }
    </ul>
    if @shelf.own is none { <StartForm/> }
  </main>
}

view StartForm() {
  fn start(cover: Cover) {
    await Server.books.start(locale.zone_name() else "UTC", cover)
  }

  <form class="card start" on.submit={await start(form)}>
    <hgroup>
      <h2>"Keep a scrapbook of your own"</h2>
      <p>"Write down your stories, recipes and notes, and choose who may read each one."</p>
    </hgroup>
    <Field label="What will you call it?" name="title" placeholder="From Nana's Kitchen" required/>
    <footer><button class="primary">"Start my scrapbook"</button></footer>
  </form>
}
