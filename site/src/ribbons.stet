// A reader's bookmarks, drawn as ribbons.
import icons { Icon }
import ../../share/contents { Entry }
import ../../src/bookmarks

pub data Bookmarks { book_id: Text, item_ids: List<Text> }

// A press shows at once, and goes back if the server refuses it.
pub view Ribbon(marks: Bookmarks, entry: Entry) {
  live is_marked =
    Server.bookmarks.set.pending_for(entry.id)?.is_marked else marks.item_ids.has(entry.id)

  <button
    class="plain ribbon"
    aria-label="Bookmark {entry.title}"
    aria-pressed={@is_marked}
    on.click={Server.bookmarks.set(entry.id, marks.book_id, not @is_marked)}
  >
    <Icon name={icons.bookmark}/>
  </button>
}
