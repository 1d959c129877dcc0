// Where someone reads their own edition of a book.
import ../../src/bookmarks
import ../../src/editions
import ./layout { Shell }
import ./open_book { OpenBook }
import ./ribbons { Bookmarks }

// On a phone one page is below the other, and the fragment scrolls to the right one.
fn address(book_id: Text, page: Int) -> Href { "/books/{book_id}?page={page}#page-{page}" }

view ReadingScreen(book_id: Text, page: Int = 0) at "/books/{book_id}" in Shell {
  live edition = await Server.editions.open(book_id)
  live marked_ids = await Server.bookmarks.list(book_id)
  live marks = Bookmarks { book_id, item_ids: @marked_ids }
  live title = @edition.front.cover.title

  <title>{@title}</title>
  <OpenBook
    edition={@edition}
    page={page}
    marks={@marks}
    link_to={number => address(book_id, number)}
  >
    <h1 class="sr-only">{@title}</h1>
    if @edition.reader_name is none {
      <p class="muted">"This is your own copy, with everything in it."</p>
    }
  </OpenBook>
}
