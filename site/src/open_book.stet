// An edition, lying open at two pages. Readers and the keeper's previews both use this.
import icons { Icon }
import router
import widgets/shortcuts { Command }
import ../../src/editions { Edition }
import ./book_page { BookPage }
import ./front_pages { IndexPage, TitlePage }
import ./ribbons { Bookmarks }

// Page 0 stands for the title page and the index. After that, odd pages are on the left. A link to
// a page that the edition doesn't have opens its last.
fn left_page(wanted: Int, page_count: Int) -> Int {
  page = wanted.clamp(0, page_count)
  if page > 0 and page % 2 == 0 { page - 1 } else { page }
}

expect [-1, 0, 1, 2, 3, 4, 99].map(page => left_page(page, 4)) == [0, 0, 1, 1, 3, 3, 3]

fn position_text(left: Int, page_count: Int) -> Text {
  if left == page_count {
    "Page {left} of {page_count}"
  } else {
    "Pages {left}–{left + 1} of {page_count}"
  }
}

type Turn = back | on

const turns: List<Command<Turn>> = [
  Command { id: Turn.back, label: "Previous page", keys: "left" },
  Command { id: Turn.on, label: "Next page", keys: "right" },
]

// `children` goes above the book.
pub view OpenBook(
  edition: Edition,
  page: Int,
  marks: Bookmarks?,
  link_to: fn(Int) -> Href,
  children: view(),
) {
  live contents = edition.contents
  live page_count = @contents.pages.size
  live left = left_page(page, @page_count)
  live previous: Int? = if @left > 0 { max(@left - 2, 0) } else { none }
  live following = if @left == 0 { 1 } else { @left + 2 }
  live next: Int? = if @following <= @page_count { @following } else { none }
  var shows_all = false
  live numbers = List
    .filled_by(@page_count, i => Int(i) + 1)
    .filter(number => @shows_all or left_page(number, @page_count) == @left)
  var listener = shortcuts.Listener()

  fn turn(direction: Turn) {
    target = if direction is :back { @previous } else { @next }
    if target is some(number) { router.push(link_to(number)) }
  }

  <main
    class="reading cloth-{edition.front.cover.cloth.name}"
    on.keydown={if @listener.press(event, turns) is some(direction) { turn(direction) }}
  >
    children()
    <div class="binding light" class.whole={@shows_all}>
      if @left == 0 or @shows_all {
        <TitlePage edition={edition}/>
        <IndexPage contents={@contents} marked_ids={marks?.item_ids else []} link_to={link_to}/>
      }
      for number in @numbers {
        <BookPage contents={@contents} marks={marks} number={number} link_to={link_to}/>
      }
      if @numbers.size % 2 == 1 { <div class="leaf blank"></div> }
    </div>
    if @shows_all {
      <nav class="pager" aria-label="Printing">
        <button class="back" on.click={@shows_all = false}>"Back to reading"</button>
        <button class="primary on" on.click={Window.print()}>
          <Icon name={icons.printer}/>"Print"
        </button>
      </nav>
    } else {
      <nav class="pager" aria-label="Pages">
        if @previous is some(number) {
          <a class="button back" href={link_to(number)}>
            <Icon name={icons.chevron_left}/>"Previous"
          </a>
        }
        <p role="status">
          if @left > 0 {
            {position_text(@left, @page_count)}
            <a href={link_to(0)}>"Index"</a>
          } else if @page_count > 0 {
            <button class="link" on.click={@shows_all = true}>
              "Lay out every page, to print"
            </button>
          }
        </p>
        if @next is some(number) {
          <a class="button on" href={link_to(number)}>"Next"<Icon name={icons.chevron_right}/></a>
        }
      </nav>
    }
  </main>
}
