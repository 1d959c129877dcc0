// What the server saves, and the rules that every change has to follow. Rows are held in memory,
// and each change is synced to a log on disk before the reply is sent.
import server/members
import server/private_rows { Private }
import server/saved_state
import server/store
import ../share/writing { Writing }
import ./book { Book, PersonName }
import ./pace
import ./saved_rows { is_shared_with, saved_book, saved_writing }

// `email` is the address that they confirmed as they joined, in lower case. It never changes.
pub data Account { name: PersonName, email: Text }

pub data BookIndexes { reader_address: store.Index<Text> }

pub BookIndexes is store.Indexes<Text, Private<Book>> {
  fn add_keys(edit self, _id: Text, stored: Private<Book>) {
    claim every address: Text {
      @reader_address.has(address)
        == ((old @reader_address).has(address) or is_shared_with(stored, address))
    }

    addresses = stored.read_for_index(@reader_address).relatives.filter_map(it => it.address())
    prove every address: Text { addresses.has(address) == is_shared_with(stored, address) }
    for done, address in addresses {
      invariant every other: Text {
        @reader_address.has(other)
          == ((old @reader_address).has(other) or addresses[..done].has(other))
      }

      @reader_address.add(address)
    }
  }
}

// Someone keeps at most one book, so a book's id is its keeper's.
pub type State {
  pub accounts: store.Table<Text, Account> = store.Table(),
  pub books: store.Table<Text, Private<Book>, store.InMemory, BookIndexes> = store.Table(),

  // By book and item. They're apart from the book so that an edition never reads a hidden one.
  pub writings: store.Table<(Text, Text), Private<Writing>> = store.Table(),

  // When each was made, by book, item and account.
  pub bookmarks: store.Table<(Text, Text, Text), Moment> = store.Table(),

  // When each reader put a book away, by book and account. That outlasts their place in the book.
  pub put_away: store.Table<(Text, Text), Moment> = store.Table(),

  // When each recent one was sent, by book and address.
  pub invitations: store.Table<(Text, Text), Moment> = store.Table(),

  // The time that each keeper's saves have used up. pace.stet explains it.
  pub used_until: store.Table<Text, Moment> = store.Table(),
}

pub State is store.Tables

// Fails if she's saving too quickly.
pub fn State.put_book(edit self, keeper_id: Str, take book: Book, now: Moment) {
  claim if succeeds { identical(saved_book(self, keeper_id), some(old book)) }
  claim @books.differs_only_at(old @books, keeper_id)

  @count_save(keeper_id, pace.cost_of_book(book), now)
  @books.put(keeper_id, Private(keeper_id, book))
}

// Fails if she's saving too quickly.
pub fn State.put_writing(
  edit self,
  keeper_id: Str,
  item_id: Str,
  take writing: Writing,
  now: Moment,
) {
  claim if succeeds {
    identical(saved_writing(self, keeper_id, item_id), some(old writing))
  }

  claim @writings.differs_only_at(old @writings, (keeper_id, item_id))

  @count_save(keeper_id, pace.cost_of_writing(writing), now)
  @writings.put((keeper_id, item_id), Private(keeper_id, writing))
}

fn State.count_save(edit self, keeper_id: Str, cost: Int, now: Moment) {
  @used_until.put(keeper_id, pace.after_saving(cost, @used_until.get(keeper_id), now))
}

pub const database = saved_state.Database<State>.new()

// Users sign in with an email address that they've shown is theirs. Their session is in a cookie.
pub const store_options: saved_state.Options = saved_state.Options {
  members: members.Options { token_transport: :cookie, names: :confirmed_emails },
}

pub State is saved_state.Stored {
  keeps_members = true
  keeps_jobs = true

  // This runs after every change. If a rule is broken, nothing is saved.
  fn rules(before: State, after: State, edit tx: saved_state.Tx) {
    State { accounts, books, writings, bookmarks, put_away, invitations, used_until } = after

    only_joins = accounts.all_changes(before.accounts, (id, old_account, _) => {
      id == tx.user_id and old_account is none
    })

    kept_accounts = tx.keeps_rule("an account is saved by its owner, and never changes", only_joins)
    proved require kept_accounts

    only_own_book =
      books.all_changes(before.books, (id, _, book) => { id == tx.user_id and book?.owner == id })
    kept_books = tx.keeps_rule("only its keeper can change a book", only_own_book)
    proved require kept_books

    only_own_writings = writings.all_changes(before.writings, (key, _, writing) => {
      key.0 == tx.user_id and (writing is none or writing?.owner == tx.user_id)
    })

    kept_writings = tx.keeps_rule("only its keeper can write in a book", only_own_writings)
    proved require kept_writings

    only_own_bookmarks = bookmarks.all_changes(before.bookmarks, (key, _, bookmark) => {
      key.2 == tx.user_id or (bookmark is none and not writings.has((key.0, key.1)))
    })

    kept_bookmarks = tx.keeps_rule(
      "only its reader changes a bookmark, unless its item has gone",
      only_own_bookmarks,
    )
    proved require kept_bookmarks

    only_own_shelf = put_away.all_changes(before.put_away, (key, _, _) => {
      key.1 == tx.user_id and key.0 != tx.user_id
    })

    kept_shelves = tx.keeps_rule(
      "only a reader puts a book away or back, and only for themselves",
      only_own_shelf,
    )
    proved require kept_shelves

    only_own_invitations =
      invitations.all_changes(before.invitations, (key, _, _) => key.0 == tx.user_id)
    kept_invitations =
      tx.keeps_rule("only its keeper invites people to a book", only_own_invitations)
    proved require kept_invitations

    only_own_time = used_until.all_changes(before.used_until, (id, _, _) => id == tx.user_id)
    kept_time = tx.keeps_rule("a save only uses its own keeper's time", only_own_time)
    proved require kept_time

    is_counted = used_until.get(tx.user_id) != before.used_until.get(tx.user_id)
    saves_are_counted = books.all_changes(before.books, (_, _, _) => is_counted)
      and writings.all_changes(before.writings, (_, _, _) => is_counted)
    tx.guard_rule("each save of a book or its words is counted", saves_are_counted)
  }

  fn invariants(before: State, after: State, edit checks: saved_state.Checks) {
    State { books, writings, bookmarks, .. } = after

    slots_have_words = books.all_changes(before.books, (id, _, stored) => {
      book = stored?.read(private_rows.read_as(id)) else return false
      writings.count_under(id) == book.slots.size
        and book.slots.all(slot => writings.has((id, slot.id)))
    })

    words_have_slots = writings.all_changes(before.writings, (key, _, writing) => {
      stored = books.get(key.0) else return false
      book = stored.read(private_rows.read_as(key.0)) else return false
      book.slots.any(slot => slot.id == key.1) == (writing is not none)
    })

    checks.guard_rule("each item has one place in its book", slots_have_words and words_have_slots)

    marks_are_on_items = bookmarks.all_changes(before.bookmarks, (key, _, bookmark) => {
      bookmark is none or writings.has((key.0, key.1))
    })

    marks_go_with_items = writings.all_changes(before.writings, (key, _, writing) => {
      writing is not none or bookmarks.count_under(key) == 0
    })

    checks.guard_rule("a bookmark's item exists", marks_are_on_items and marks_go_with_items)
  }
}
