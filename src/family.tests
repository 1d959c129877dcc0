import test_tabs { css }
import server/scenarios
import ./helpers { add_relative, contact, joined, keeper }
import ./main { play }

test "the keeper adds, edits and removes relatives" with scenarios, test_tabs {
  play(() => {
    tab = keeper().open_tab("/family")
    expect tab.is_visible("Nobody else reads your book yet.")
    for name in ["Tom", "Maya"] {
      tab.click("Add a relative")
      tab.type("Their name", name)
      tab.click("Add")
    }

    tab.click("Edit Maya")
    tab.type("Their email", "Maya@Example.com")
    tab.click("Save")
    expect tab.texts(css("tbody b")) == ["Tom", "Maya"]
    expect tab.texts(css("tbody td:nth-child(2)")) == ["No address yet", "maya@example.com"]

    tab.click("Edit Tom")
    tab.click("Remove from the book")
    tab.click("Remove")
    expect tab.texts(css("tbody b")) == ["Maya"]
  })
}

test "a name or an address that's already in the book is explained" with scenarios, test_tabs {
  play(() => {
    rose = keeper()
    _ = add_relative(rose, "Tom")
    tab = rose.open_tab("/family")
    (name, address, reason) = each(
      ("tom ", "", "You already have a relative of that name."),
      ("Maya", "TOM@example.com", "That's Tom's address."),
      ("Maya", "rose@example.com", "That's your own address."),
    )
    tab.click("Add a relative")
    tab.type("Their name", name)
    tab.type("Their email", address)
    tab.click("Add")
    expect tab.has_text(css("dialog"), reason) and tab.value("Their name") == name
    expect rose.send(Server.family.list()).size == 1
  })
}

test "a second space doesn't make a name different" with scenarios {
  play(() => {
    rose = keeper()
    _ = rose.send(Server.family.add(contact("Mary Ann", "")))
    expect rose.send(Server.family.add(contact("Mary  Ann", ""))) fails e and e.field == "name"
  })
}

test "an edit can't take another relative's address, or undo a newer edit" with scenarios {
  play(() => {
    rose = keeper()
    (tom, _) = (add_relative(rose, "Tom"), add_relative(rose, "Maya"))
    was = contact("Tom", "tom@example.com")
    expect rose.send(
      Server.family.update(tom, Edit.of(was, contact("Tom", "maya@example.com")))
    ) fails e and e.field == "email"
    _ = rose.send(Server.family.update(tom, Edit.of(was, contact("Tom", ""))))
    expect rose.send(
      Server.family.update(tom, Edit.of(was, contact("Tommy", "tom@example.com")))
    ) fails e and e.code == "changed_elsewhere"
    expect rose.send(Server.family.remove(Seen.of(Member { id: tom, contact: was }))) fails e
      and e.code == "changed_elsewhere"
  })
}

test "a book has room for 60 relatives" with scenarios {
  play(() => {
    rose = keeper()
    for number in 1..=60 {
      _ = rose.send(Server.family.add(contact("Cousin {number}", "")))
    }

    expect add_relative(rose, "Tom") fails e and e.message.contains("up to 60 relatives")
  })
}

test "a relative can't list the family" with scenarios {
  play(() => {
    _ = add_relative(keeper(), "Tom")
    expect joined("Tom").send(Server.family.list()) fails e and e.kind is :not_found
  })
}
