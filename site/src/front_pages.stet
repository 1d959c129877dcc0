// The title page and the index, which come before page 1.
import icons { Icon }
import locale
import ../../src/editions { Edition }
import ../../share/contents { ChapterEntry, Contents, Entry }
import ./kinds { KindIcon }
import ./paragraphs { Paragraphs }
import ./search

pub view TitlePage(edition: Edition) {
  live cover = edition.front.cover
  live contents = edition.contents

  <section class="leaf title-page" aria-label="Title page">
    <Icon name={icons.flower_2} class="ornament"/>
    <h2 dir="auto">{@cover.title}</h2>
    <p class="byline">"Kept by "<bdi>{edition.front.keeper_name}</bdi></p>
    if not @cover.dedication.is_blank() {
      <div class="dedication"><Paragraphs text={@cover.dedication}/></div>
    }
    if edition.reader_name is some(name) {
      <p class="bookplate"><small>"This book belongs to"</small><b dir="auto">{name}</b></p>
    }
    if not @contents.index.is_empty() {
      <p class="extent">
        "{@contents.index.size.with_noun("item", "items")} on {@contents.pages.size.with_noun("page", "pages")}"
      </p>
    }
    if edition.last_written is some(day) {
      <p class="last-written">"Last written {locale.date(day)}"</p>
    }
  </section>
}

pub view IndexPage(contents: Contents, marked_ids: [Text], link_to: fn(Int) -> Href) {
  live marked = contents.index.filter(entry => marked_ids.has(entry.id))
  live chapters = contents.pages.filter_map(page => page.opens)
  var typed = ""
  live is_searching = not @typed.is_blank()
  live words = if @is_searching { search.words_by_item(contents) } else { Map<Text, Text>() }
  live found = if @is_searching {
    search.matching(contents.index, @words, @typed)
  } else {
    contents.index
  }

  live found_ids = Set.of(@found.map(entry => entry.id))

  <section class="leaf index-page" id="page-0" aria-label="Index">
    if not @marked.is_empty() {
      <h2>"Your bookmarks"</h2>
      <ol class="index marked">
        for entry in @marked {
          <IndexLine entry={entry} href={link_to(entry.page)}>
            <Icon name={icons.bookmark}/>
          </IndexLine>
        }
      </ol>
    }
    <header>
      <h2>"Index"</h2>
      if not contents.index.is_empty() {
        <input
          type="search"
          aria-label="Search this book"
          placeholder="Search this book"
          value={edit @typed}
        />
      }
    </header>
    if contents.index.is_empty() {
      <p class="nothing">"Nothing has been written here yet."</p>
    } else if @found.is_empty() {
      <p class="nothing unfound">"Nothing in this book has those words."</p>
    }
    <ol class="index titles">
      // A search only hides lines on the screen, so that the index is whole on paper.
      <ItemLines contents={contents} chapter={none} found_ids={@found_ids} link_to={link_to}/>
      for chapter in @chapters key chapter.number {
        <li class="chapter" class.passed-over={not @found.any(entry => entry.chapter == chapter)}>
          <ChapterLine chapter={chapter} href={link_to(chapter.page)}/>
          <ol>
            <ItemLines
              contents={contents}
              chapter={chapter}
              found_ids={@found_ids}
              link_to={link_to}
            />
          </ol>
        </li>
      }
    </ol>
  </section>
}

view ChapterLine(chapter: ChapterEntry, href: Href) {
  <a href={href} aria-label="Chapter {chapter.number}, {chapter.title}, page {chapter.page}">
    <span class="entry-title">
      <small>"Chapter {chapter.number}"</small>" "<bdi>{chapter.title}</bdi>
    </span>
    <span class="leader"></span>
    <span class="entry-page">"{chapter.page}"</span>
  </a>
}

// The items of one chapter, or those in none.
view ItemLines(
  contents: Contents,
  chapter: ChapterEntry?,
  found_ids: Set<Text>,
  link_to: fn(Int) -> Href,
) {
  for entry in contents.index if entry.chapter == chapter {
    <IndexLine entry={entry} href={link_to(entry.page)} is_found={found_ids.has(entry.id)}>
      <KindIcon kind={entry.kind}/>
    </IndexLine>
  }
}

view IndexLine(entry: Entry, href: Href, is_found: Bool = true, children: view()) {
  <li class.passed-over={not is_found}>
    <a href={href} aria-label="{entry.title}, page {entry.page}">
      children()
      <span class="entry-title" dir="auto">{entry.title}</span>
      <span class="leader"></span>
      <span class="entry-page">"{entry.page}"</span>
    </a>
  </li>
}
