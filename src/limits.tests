// Each limit is tried at its last value and the next. The numbers are written out, so that a change
// to a type is noticed.
import calls { Edit }
import json
import test_tabs { css }
import server/scenarios { Call, TestClient }
import ../share/cover { Cover }
import ./books
import ./chapters { Naming }
import ./family
import ./helpers {
  add_chapter, book_id, chapter_titles, contact, edition, joined, keeper, own_titles, story, write,
}
import ./items { Details }
import ./main { play }

with scenarios

// The page's types can't hold a text that's too long, so this sends the call by hand, with `text`
// where it has "TEXT".
fn status_with(client: TestClient, call: Call, text: Str) -> Int {
  client.post(call.path, call.body.replace(`"TEXT"`, json.encode(Text(text)))).status()
}

// Limits count characters, whether each takes one byte or four.
fn check_limit(client: TestClient, call: Call, limit: Size, letter: Str) {
  expect status_with(client, call, letter.repeat(limit + 1)) == 400
  expect status_with(client, call, letter.repeat(limit)) == 200
}

test "an item's title, caption and text are refused just past their limits" {
  play(() => {
    (rose, letter) = (keeper(), each("a", "🍰"))
    saved = story("Saved")
    for (details, limit) in [
      (Details { ..saved, title: "TEXT" }, 80),
      (Details { ..saved, caption: "TEXT" }, 80),
      (Details { ..saved, body: "TEXT" }, 12_000),
    ] {
      editing = Server.items.update(write(rose, saved), Edit.of(saved, details))
      check_limit(rose, rose.new_call(editing), limit, letter)
      check_limit(rose, rose.new_call(Server.items.add(details)), limit, letter)
    }

    longest = letter.repeat(80)
    expect own_titles(rose) == [copy longest, longest, "Saved", "Saved", "Saved", "Saved"]
  })
}

test "an item has up to 400 lines, and its title and text can't be blank" {
  play(() => {
    rose = keeper()
    with_title = rose.new_call(Server.items.add(story("TEXT")))
    with_body = rose.new_call(Server.items.add(story("Lines", body: "TEXT")))
    for blank in ["", " \n\t"] {
      expect status_with(rose, with_title, blank) == 400
      expect status_with(rose, with_body, blank) == 400
    }

    expect status_with(rose, with_body, "line\n".repeat(400) + "line") == 400
    expect status_with(rose, with_body, "line\n".repeat(399) + "line") == 200
    expect own_titles(rose) == ["Lines"]
  })
}

test "an item refers to up to 20 others" {
  play(() => {
    rose = keeper()
    ids = List.filled_by(21, i => write(rose, story("Item {i}")))
    expect write(rose, story("All", refers_to: ids)) fails e and e.message.contains("up to 20")
    _ = write(rose, story("Most", refers_to: ids[..20]))
    expect edition(rose, book_id(rose)).contents.index.size == 22
  })
}

test "a cover's title and dedication, and a relative's name, are refused just past their limits" {
  play(() => {
    (rose, tom, letter) = (joined("Rose"), joined("Tom"), each("a", "🍰"))
    titled = Server.books.start("UTC", Cover { title: "TEXT" })
    dedicated = Server.books.start("UTC", Cover { title: "Ours", dedication: "TEXT" })
    check_limit(rose, rose.new_call(titled), 80, letter)
    check_limit(tom, tom.new_call(dedicated), 200, letter)
    check_limit(rose, rose.new_call(Server.family.add(contact("TEXT", ""))), 60, letter)
  })
}

test "a chapter's title can't be blank, and is refused just past its limit" {
  play(() => {
    (rose, naming) = (keeper(), Naming { title: "TEXT" })
    renaming = Edit.of(Naming { title: "Saved" }, naming)
    for (call, letter) in [
      (rose.new_call(Server.chapters.rename(add_chapter(rose, "Saved"), renaming)), "a"),
      (rose.new_call(Server.chapters.add(naming)), "🍰"),
    ] {
      for blank in ["", " \n\t"] { expect status_with(rose, call, blank) == 400 }
      check_limit(rose, call, 80, letter)
    }

    expect chapter_titles(rose) == ["a".repeat(80), "🍰".repeat(80)]
  })
}

test "the editor says what's too long, and keeps it for her to shorten" with test_tabs {
  play(() => {
    rose = keeper()
    tab = rose.open_tab("/items/new")
    (field, limit, reason) = each(
      ("Title", 80, "Enter a title of up to 80 characters."),
      ("When or where (optional)", 80, "Keep this to 80 characters."),
      ("Your words", 12_000, "Write something, in up to 12,000 characters and 400 lines."),
    )
    tab.type("Title", "Jam")
    tab.type("Your words", "Plums.")
    tab.type(field, "")
    tab.paste(field, "é".repeat(limit + 1))
    tab.click("Add to my book")
    expect tab.has_text(css("form"), reason) and tab.value(field) == "é".repeat(limit + 1)
    expect own_titles(rose).is_empty()

    tab.type(field, "")
    tab.paste(field, "é".repeat(limit))
    tab.click("Add to my book")
    expect own_titles(rose).size == 1
  })
}
