// One numbered page of an edition. Each piece of her writing runs in the direction of its first
// letter, so it says `dir="auto"`, or is in a <bdi> if it's among the app's own words.
import ../../share/contents { Contents }
import ./clippings { Clipping }
import ./paragraphs { Paragraphs }
import ./ribbons { Bookmarks, Ribbon }

// `link_to` gives the address of a page of the same edition. A preview has no bookmarks.
pub view BookPage(contents: Contents, number: Int, marks: Bookmarks?, link_to: fn(Int) -> Href) {
  live on_page = clippings.on_page(contents, number)

  <section class="leaf" id="page-{number}" aria-label="Page {number}">
    if contents.pages.get(number - 1)?.opens is some(chapter) {
      <h2 class="chapter-opening">
        <small>"Chapter {chapter.number}"</small>
        " "
        <bdi>{chapter.title}</bdi>
      </h2>
    } else if @on_page.first()?.entry.chapter is some(chapter) {
      <p class="running-head" dir="auto">{chapter.title}</p>
    }
    for clipping in @on_page key clipping.entry.id {
      <ClippingView clipping={clipping} marks={marks} link_to={link_to}/>
    }
    <p class="folio">"{number}"</p>
  </section>
}

view ClippingView(clipping: Clipping, marks: Bookmarks?, link_to: fn(Int) -> Href) {
  live entry = clipping.entry

  <article class="clipping {@entry.kind.name}" class.opening={clipping.is_start}>
    if clipping.is_start {
      <header>
        if marks is some(own) { <Ribbon marks={own} entry={@entry}/> }
        <h2 dir="auto">{@entry.title}</h2>
        if not @entry.caption.is_blank() { <p class="caption" dir="auto">{@entry.caption}</p> }
      </header>
    } else {
      <p class="carried"><bdi>{@entry.title}</bdi>", continued"</p>
    }
    <div class="words"><Paragraphs text={clipping.text}/></div>
    for other in clipping.see_also {
      <a class="see-also" href={link_to(other.page)}>
        "See “"<bdi>{other.title}</bdi>"”, page {other.page}"
      </a>
    }
    if clipping.runs_on { <p class="carried onward">"Continued on the next page"</p> }
  </article>
}
