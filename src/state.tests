// These tests break each rule on purpose. The mutations never do, so nothing else would notice if
// one were weakened.

import ../share/cover { Cover }
import ../share/sharing { Sharing, Slot }

fn sample_book(item_ids: [Text] = ["cake"]) -> Book {
  sharing = Sharing { audience: :family, surprise: none, refers_to: [] }
  Book {
    cover: Cover { title: "Ours" },
    zone: "UTC",
    slots: item_ids.map(id => Slot { id, sharing }),
  }
}

fn words(body: Str) -> Writing { Writing { kind: :recipe, title: "Cake", caption: "", body } }

// This uses none of her time, so that only one rule is broken at once.
fn put_words(edit db: State, item_id: Str, body: Str) {
  db.writings.put(("rose", item_id), Private("rose", words(body)))
}

// Returns whether the rules let `user_id` make this edit, when Rose has one item, which Tom has
// bookmarked. He has put the book away.
fn is_allowed(user_id: Str, make_edit: fn(edit State), is_counted: Bool = true) -> Bool {
  var before = State {}
  before.accounts.insert("rose", Account { name: "Rose", email: "rose@example.com" })
  before.books.insert("rose", Private("rose", sample_book()))
  put_words(edit before, "cake", "Plums")
  before.bookmarks.put(("rose", "cake", "tom"), Moment.epoch())
  before.put_away.put(("rose", "tom"), Moment.epoch())
  var after = copy before, tx = saved_state.fake_tx(user_id, Moment.epoch())
  make_edit(edit after)
  if is_counted { after.used_until.put(user_id, Moment.epoch()) }
  saved_state.run_rules(before, after, edit tx)
  tx.broken_rule is none
}

test "an account is saved by its owner, and never changes" {
  account = Account { name: "Tom", email: "tom@example.com" }
  expect is_allowed("tom", db => db.accounts.put("tom", account))
  expect not is_allowed("rose", db => db.accounts.put(each("tom", "rose"), account))
}

test "only its keeper can change a book" {
  edited = Book { ..sample_book(), cover: Cover { title: "Mine" } }
  expect is_allowed("rose", db => db.books.put("rose", Private("rose", edited)))
  expect not is_allowed("rose", db => db.books.put("rose", Private("tom", edited)))
  expect not is_allowed("tom", db => db.books.put("rose", Private(each("rose", "tom"), edited)))
  expect not is_allowed("tom", db => db.books.remove("rose"))
}

test "only its keeper can write in a book" {
  expect is_allowed("rose", db => put_words(edit db, "cake", "Pears"))
  expect not is_allowed("tom", db => put_words(edit db, "cake", "Pears"))
  expect not is_allowed(
    "rose",
    db => db.writings.put(("rose", "cake"), Private("tom", words("Pears"))),
  )
}

test "each item has one place in its book" {
  expect not is_allowed("rose", db => db.writings.remove(("rose", "cake")))
  expect not is_allowed("rose", db => put_words(edit db, "pie", "Pears"))
  expect not is_allowed("rose", db => db.books.put("rose", Private("rose", sample_book([]))))
  expect not is_allowed("rose", db => db.books.put("rose", Private("rose", sample_book(["pie"]))))
}

test "only its reader changes a bookmark, unless its item has gone" {
  expect is_allowed("tom", db => db.bookmarks.remove(("rose", "cake", "tom")))
  expect not is_allowed(each("rose", "maya"), db => db.bookmarks.remove(("rose", "cake", "tom")))
  expect not is_allowed("tom", db => db.bookmarks.put(("rose", "cake", "maya"), Moment.epoch()))
}

test "only a reader puts a book away or back, and only for themselves" {
  expect is_allowed("maya", db => db.put_away.put(("rose", "maya"), Moment.epoch()))
  expect is_allowed("tom", db => db.put_away.remove(("rose", "tom")))
  expect not is_allowed(
    each("rose", "tom"),
    db => db.put_away.put(("rose", "maya"), Moment.epoch()),
  )
  expect not is_allowed(each("rose", "maya"), db => db.put_away.remove(("rose", "tom")))
  expect not is_allowed("rose", db => db.put_away.put(("rose", "rose"), Moment.epoch()))
}

test "only its keeper invites people to a book" {
  expect is_allowed("rose", db => db.invitations.put(("rose", "a@example.com"), Moment.epoch()))
  expect not is_allowed("tom", db => db.invitations.put(("rose", "a@example.com"), Moment.epoch()))
}

test "each save of a book or its words is counted, and only uses its own keeper's time" {
  edited = Private("rose", Book { ..sample_book(), cover: Cover { title: "Mine" } })
  expect not is_allowed("rose", db => db.books.put("rose", edited), is_counted: false)
  expect not is_allowed("rose", db => put_words(edit db, "cake", "Pears"), is_counted: false)
  expect not is_allowed("tom", db => db.used_until.put("rose", Moment.epoch()))
}

fn delete_cake(edit db: State, with_bookmark: Bool) {
  db.books.put("rose", Private("rose", sample_book([])))
  db.writings.remove(("rose", "cake"))
  if with_bookmark { db.bookmarks.remove(("rose", "cake", "tom")) }
}

test "a bookmark's item exists" {
  expect is_allowed("rose", db => delete_cake(edit db, with_bookmark: true))
  expect not is_allowed("rose", db => delete_cake(edit db, with_bookmark: false))
  expect not is_allowed("tom", db => db.bookmarks.put(("rose", "pie", "tom"), Moment.epoch()))
}
