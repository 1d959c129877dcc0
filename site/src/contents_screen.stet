// The keeper's list of all her items, which she drags into order and into chapters.
import avatar { Avatar }
import icons { Icon }
import locale
import time
import extra/sortable { Column }
import ../../share/chapter { Chapter }
import ../../src/family
import ../../src/items { Listed, Outline }
import ./chapter_dialogs { AddChapter, MoveChapters }
import ./chapter_heading { ChapterHeading }
import ./chapter_moves { agreed_relatives, TickedBar }
import ./kinds { KindIcon }
import ./layout { Shell }
import ./readership { Readership, until_text }
import ./standings { MissMark }

// These chapters are still shut when she comes back from the editor.
var folded_ids = Set<Text>()

view ContentsScreen() at "/items" in Shell {
  live outline = await Server.items.outline()
  live members = await Server.family.list()
  live readership = Readership(@outline.items, @members, @outline.today)

  <title>{@outline.title}</title>
  <main class="flow">
    <header>
      <hgroup>
        <h1>{@outline.title}</h1>
        <p>"Drag your items into order. Each reader gets theirs in that order, with no gaps."</p>
      </hgroup>
      <div class="row">
        <a class="button ghost" href="/items/cover"><Icon name={icons.book}/>"Cover"</a>
        <a class="button primary" href="/items/new">
          <Icon name={icons.pen_line}/>"Write something"
        </a>
      </div>
    </header>
    <PreviewLinks readership={@readership}/>
    if @outline.items.is_empty() {
      <p class="empty">
        "The pages are waiting. Begin with a story that you've told a hundred times."
      </p>
    }
    <ChapterButtons chapters={@outline.chapters}/>
    <Arrangement outline={@outline} readership={@readership}/>
  </main>
}

view ChapterButtons(chapters: [Chapter]) {
  var is_adding = false
  var is_moving = false

  <div class="row">
    <button on.click={@is_adding = true}><Icon name={icons.plus}/>"Add a chapter"</button>
    if chapters.size > 1 {
      <button on.click={@is_moving = true}>
        <Icon name={icons.arrow_up_down}/>"Move chapters"
      </button>
    }
  </div>
  if @is_adding { <AddChapter on.close={@is_adding = false}/> }
  if @is_moving {
    <MoveChapters saved={chapters} on.close={@is_moving = false}/>
  }
}

// The items in no chapter, and then each chapter's.
view Arrangement(outline: Outline, readership: Readership) {
  live ordered = with_moves(
    outline.items,
    Server.items.move.pending.map(call => (call.args.id, call.args.before, call.args.chapter_id)),
  )

  live targets: List<Chapter?> = [none] + outline.chapters.map(it => some(it))

  // A folded chapter's list is empty, so what's dropped there goes last.
  live unfolded = @ordered.filter(item => not is_folded(item.chapter_id, @folded_ids))
  live lists = @targets.map(target => @unfolded.filter(item => item.chapter_id == target?.id))
  live board = sortable.board(@lists, item => item.id, item => item.title, on.move: drop(value))
  var ticked_ids = Set<Text>()

  action drop(move: sortable.Move<Text>) {
    overlap if running

    target = @targets[move.to.list]
    agreed = await agreed_relatives(readership, @ordered, [move.id], target) else return
    Server.items.move(move.id, move.before, target?.id, agreed)
    if target is some(it) and @folded_ids.has(it.id) { Window.focus("fold-{it.id}") }
  }

  if not outline.chapters.is_empty() {
    <p class="muted hint wide-only">
      "By keyboard, Space on a handle lifts an item. ↑ and ↓ move it, and ← and → change its chapter."
    </p>
  }
  for at, target in @targets key target?.id {
    <div
      class="group"
      class.in-parts={not outline.chapters.is_empty()}
      class.folded={is_folded(target?.id, @folded_ids)}
    >
      if target is some(it) {
        <ChapterHeading
          chapter={it}
          item_count={@ordered.count(item => item.chapter_id == it.id)}
          readership={readership}
          is_folded={@folded_ids.has(it.id)}
          on.fold={if value { @folded_ids.add(it.id) } else { @folded_ids.swap_remove(it.id) }}
        />
      } else if not outline.chapters.is_empty() {
        <h2 class="loose muted">"In no chapter"</h2>
      }
      <Column
        class="items"
        board={@board}
        index={at}
        label={
          target?.title else if outline.chapters.is_empty() { "Items" } else { "In no chapter" }
        }
      >
        view row(item) {
          <label class="tick">
            <input
              type="checkbox"
              aria-label="Tick {item.title}"
              checked={@ticked_ids.has(item.id)}
              on.change={
                if checked { @ticked_ids.add(item.id) } else { @ticked_ids.swap_remove(item.id) }
              }
            />
          </label>
          <ItemRow item={item} readership={readership}/>
        }
      </Column>
    </div>
  }
  <TickedBar
    ticked_ids={edit @ticked_ids}
    items={@ordered}
    chapters={outline.chapters}
    readership={readership}
  />
}

fn is_folded(chapter_id: Text?, ids: Set<Text>) -> Bool { chapter_id is some(id) and ids.has(id) }

view PreviewLinks(readership: Readership) {
  live total = readership.items.size

  <nav class="row previews" aria-label="Previews">
    if readership.shares.is_empty() {
      <span class="muted">"Only you can read it so far."</span>
      <a href="/family">"Add your relatives"</a>
    } else {
      <span class="muted">"Preview as"</span>
    }
    for share in readership.shares {
      <a class="person" href="/preview/{share.id}" aria-label="Preview as {share.name}">
        <Avatar name={share.name}/>
        <b>{share.name}</b>
        <small class="muted">"{share.visible_ids.size} of {@total}"</small>
      </a>
    }
  </nav>
}

// Shows the moves that are still being saved. Each is an item, the one that it goes before, and its
// chapter. Only the order within each chapter is kept.
fn with_moves(saved: [Listed], moves: [(Text, Text?, Text?)]) -> List<Listed> {
  var ordered: List<Listed> = saved
  for (id, before, chapter_id) in moves {
    moved = ordered.remove(ordered.find_where(item => item.id == id) else continue)
    ordered.insert(ordered.find_where(item => item.id == before) else ordered.size, Listed {
      ..moved,
      chapter_id,
    })
  }

  ordered
}

view ItemRow(item: Listed, readership: Readership) {
  <div class="item">
    <span class="kind {item.kind.name}" role="img" aria-label={item.kind.label}>
      <KindIcon kind={item.kind}/>
    </span>
    <div class="about">
      <h2><a href="/items/{item.id}" draggable="false">{item.title}</a></h2>
      if not item.sharing.refers_to.is_empty() {
        titles = item.sharing.refers_to.map(id => "“{readership.title_of(id)}”")
        <p class="muted">"Refers to {locale.list(titles)}"</p>
      }
      for obstacle, names in readership.missed_by(item) key obstacle {
        <MissMark warning={readership.warning(item, locale.list(names), obstacle)}/>
      }
    </div>
    <div class="badges"><SharingBadges item={item} readership={readership}/></div>
    <a
      class="button small wide-only"
      href="/items/{item.id}"
      draggable="false"
      aria-label="Edit {item.title}"
    >
      "Edit"
    </a>
  </div>
}

view SharingBadges(item: Listed, readership: Readership) {
  match item.sharing.audience {
    :family => <span class="badge"><Icon name={icons.users}/>"Whole family"</span>
    :chosen(ids) => <span class="badge primary">
      <Icon name={icons.heart}/>"For {readership.names_of(ids)}"
    </span>
    :keeper_only => <span class="badge primary"><Icon name={icons.lock}/>"Only you"</span>
  }
  if item.sharing.surprise is some(surprise) {
    if surprise.until is some(day) and day <= readership.today {
      <OpenedBadges item={item} surprised={surprise.kept_from} day={day} readership={readership}/>
    } else {
      names = readership.names_of(surprise.kept_from)
      <span class="badge warning">
        <Icon name={icons.gift}/>"Surprise for {names}{until_text(surprise.until)}"
      </span>
    }
  }
  for title, names in readership.held_back(item) key title {
    <span class="badge warning">
      <Icon name={icons.link}/>"Hidden from {locale.list(names)} along with “{title}”"
    </span>
  }
}

// Its day has come, but it may not be meant for them, or may refer to something that isn't.
view OpenedBadges(item: Listed, surprised: [Text], day: time.Date, readership: Readership) {
  live reached = surprised.filter(id => readership.reads(id, item))
  live missed = surprised.filter(id => not readership.reads(id, item))

  if not @reached.is_empty() {
    <span class="badge success">
      <Icon name={icons.party_popper}/>
      "Opened for {readership.names_of(@reached)} on {locale.date(day)}"
    </span>
  }
  if not @missed.is_empty() {
    <span class="badge warning">
      <Icon name={icons.gift}/>
      "Still hidden from {readership.names_of(@missed)}, though {locale.date(day)} has come"
    </span>
  }
}
