// What the server saves, and the rules that every change has to follow. Rows are held in memory,
// and each change is synced to a log on disk before the reply is sent.
import server/members
import server/private_rows { Private }
import server/saved_state
import server/store
import ./book { Book, PersonName }

// `email` is the address that they confirmed as they joined, in lower case. It never changes.
pub data Account { name: PersonName, email: Text }

// Someone keeps at most one book, so a book's id is its keeper's.
pub type State {
  pub accounts: store.Table<Text, Account> = store.Table(),
  pub books: store.Table<Text, Private<Book>> = store.Table(),
}

pub State is store.Tables

pub fn State.put_book(edit self, keeper_id: Str, take book: Book) {
  @books.put(keeper_id, Private(keeper_id, book))
}

pub const database = saved_state.Database<State>.new()

// Users sign in with an email address that they've shown is theirs. Their session is in a cookie.
pub const store_options: saved_state.Options = saved_state.Options {
  members: members.Options { token_transport: :cookie, names: :confirmed_emails },
}

pub State is saved_state.Stored {
  keeps_members = true
  keeps_jobs = true

  // This runs after every change. If a rule is broken, nothing is saved.
  fn rules(before: State, after: State, edit tx: saved_state.Tx) {
    State { accounts, books } = after

    only_joins = accounts.all_changes(before.accounts, (id, old_account, _) => {
      id == tx.user_id and old_account is none
    })

    kept_accounts = tx.keeps_rule("an account is saved by its owner, and never changes", only_joins)
    proved require kept_accounts

    only_own_book =
      books.all_changes(before.books, (id, _, book) => { id == tx.user_id and book?.owner == id })
    kept_books = tx.keeps_rule("only its keeper can change a book", only_own_book)
    proved require kept_books
  }
}
