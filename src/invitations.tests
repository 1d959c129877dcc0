import calls { Edit, Seen }
import test_tabs { open_tab }
import server/scenarios { checkpoint, last_as_reply, set_peer, wait }
import ./family { Member }
import ./helpers {
  add_relative, book_id, change_settings, contact, edition, joined, keeper, story, write,
}
import ./main { play }
import ./page_helpers { join_by_form }
import ./sample { Family, sample_family }
import ./books

with scenarios

test "a relative is mailed one link, joins there, and finds their edition" with test_tabs {
  play(() => {
    rose = keeper()
    (_, _) = (add_relative(rose, "Tom"), write(rose, story("Cake")))
    (office, since) = (rose.open_tab("/family"), checkpoint())
    office.set_network(:lost_reply(1))
    office.click("Invite Tom")
    wait(1m)
    letters = since.outgoing_calls("MAIL tom@example.com")
    expect letters.size == 1
    expect last_as_reply(letters).contains("Rose has a scrapbook for you")
    expect last_as_reply(letters).contains("https://app.example/books/{book_id(rose)}")

    tab = open_tab("/books/{book_id(rose)}", browser: "Tom's phone")
    join_by_form(tab, "Tom")
    expect tab.is_visible("1 item on 1 page")
  })
}

test "an address is invited once a day, and only by the keeper" {
  play(() => {
    rose = keeper()
    inviting = Server.invitations.send(add_relative(rose, "Tom"))
    expect keeper("Mal").send(inviting) fails e and e.kind is :not_found
    rose.send(inviting)
    wait(23h)
    expect rose.send(inviting) fails e and e.message.contains("already sent them")
    wait(1h)
    rose.send(inviting)

    walter = rose.send(Server.family.add(contact("Walter", "")))
    expect rose.send(Server.invitations.send(walter)) fails e
      and e.message == "Enter Walter's email first."
  })
}

test "an invitation that's still waiting doesn't go to an address that she has taken back" {
  play(() => {
    rose = keeper()
    mistyped = contact("Tom", "tim@example.com")
    tom = rose.send(Server.family.add(mistyped))
    set_peer("smtp", :down)
    rose.send(Server.invitations.send(tom))
    wait(1m)
    _ = rose.send(Server.family.update(tom, Edit.of(mistyped, contact("Tom", ""))))
    since = checkpoint()
    set_peer("smtp", :ok)
    wait(1h)
    expect since.outgoing_calls("MAIL").is_empty()
  })
}

test "whatever she changes meanwhile, an invitation only tells an address what it can read" {
  play(() => {
    (rose, tom) = (keeper(), joined("Tom"))
    (id, was) = (add_relative(rose, "Tom"), contact("Tom", "tom@example.com"))
    set_peer("smtp", :down)
    rose.send(Server.invitations.send(id))
    wait(1m)
    edited = each(was, contact("Tommy", "tom@example.com"), contact("Tom", "other@example.com"))
    _ = rose.send(Server.family.update(id, Edit.of(was, edited)))
    if each(false, true) {
      rose.send(Server.family.remove(Seen.of(Member { id, contact: edited })))
    }

    if each(false, true) {
      _ = rose.post_call(Server.family.add(contact("Maya", "tom@example.com")))
    }

    change_settings(rose, it => it.cover.title = "Alder Lane")

    since = checkpoint()
    set_peer("smtp", :ok)
    wait(1h)
    letters = since.outgoing_calls("MAIL")
    opened = edition(tom, book_id(rose)) catch _ {
      expect letters.is_empty()
      return
    }

    expect letters.size == 1 and letters[0].text.starts_with("MAIL tom@example.com")
    expect last_as_reply(letters).contains("Dear {opened.reader_name else ""},")
    expect last_as_reply(letters).contains("“Alder Lane”")
  })
}

test "a reader who has put the book away isn't mailed, and the keeper's answers are the same" {
  play(() => {
    Family { rose, tom, book, tom_id, maya_id, .. } = sample_family()
    tom.send(Server.books.set_put_away(book, true))
    since = checkpoint()
    for is_again in [false, true] {
      toms = rose.post_call(Server.invitations.send(tom_id))
      mayas = rose.post_call(Server.invitations.send(maya_id))
      expect (toms.status(), toms.body) == (mayas.status(), mayas.body)
      expect toms.contains("already sent them") == is_again
      wait(1h)
    }

    letters = since.outgoing_calls("MAIL")
    expect letters.size == 1 and letters[0].text.starts_with("MAIL maya@example.com")
  })
}

test "a waiting invitation is mailed unless that book is put away when its turn comes" {
  play(() => {
    (rose, mal, tom) = (keeper(), keeper("Mal"), joined("Tom"))
    (id, _) = (add_relative(rose, "Tom"), add_relative(mal, "Tom"))
    tom.send(Server.books.set_put_away(book_id(mal), true))
    (was_put_away, is_put_away) = (each(false, true), each(false, true))
    tom.send(Server.books.set_put_away(book_id(rose), was_put_away))
    set_peer("smtp", :down, optional: was_put_away)  // A letter that's dropped makes no call.
    rose.send(Server.invitations.send(id))
    wait(1m)
    tom.send(Server.books.set_put_away(book_id(rose), is_put_away))

    since = checkpoint()
    set_peer("smtp", :ok)
    wait(24h, jumps: 24)
    expect since.outgoing_calls("MAIL").size == if was_put_away or is_put_away { 0 } else { 1 }

    tom.send(Server.books.set_put_away(book_id(rose), false))
    later = checkpoint()
    rose.send(Server.invitations.send(id))
    wait(1m)
    expect later.outgoing_calls("MAIL tom@example.com").size == 1
  })
}

test "changing one relative's address again and again can't flood people with mail" {
  play(() => {
    rose = keeper()
    id = rose.send(Server.family.add(contact("Tom", "0@example.com")))
    for number in 0..60 {
      rose.send(Server.invitations.send(id))
      (was, now) =
        (contact("Tom", "{number}@example.com"), contact("Tom", "{number + 1}@example.com"))
      _ = rose.send(Server.family.update(id, Edit.of(was, now)))
    }

    expect rose.send(Server.invitations.send(id)) fails e and e.message.contains("in a day")
  })
}
