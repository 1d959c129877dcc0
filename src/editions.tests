import calls { Edit }
import server/scenarios { anonymous, kill, start, wait }
import ../share/sharing { Surprise }
import ./helpers {
  add_relative, book_id, contact, edition, joined, keeper, march, rewrite, story, titles, write,
}
import ./main { play }
import ./items
import ./family

with scenarios

test "each relative gets their own items, in her order, and the preview is the same" {
  play(() => {
    (rose, tom, maya) = (keeper(), joined("Tom"), joined("Maya"))
    (tom_id, maya_id, book) = (add_relative(rose, "Tom"), add_relative(rose, "Maya"), book_id(rose))
    ring = write(rose, story("Ring", :chosen([maya_id])))
    box = write(rose, story("Box", refers_to: [ring]))
    _ = write(rose, story("Attic", refers_to: [box]))
    _ = write(rose, story("Diary", :keeper_only))
    rose.send(Server.items.move(write(rose, story("Cake")), box))
    kill()
    start([])

    expect titles(edition(tom, book)) == ["Cake"]
    expect titles(edition(maya, book)) == ["Ring", "Cake", "Box", "Attic"]
    expect titles(edition(rose, book)) == ["Ring", "Cake", "Box", "Attic", "Diary"]
    expect rose.send(Server.editions.preview(tom_id, none)) == edition(tom, book)
    expect rose.send(Server.editions.preview(maya_id, none)) == edition(maya, book)

    rewrite(rose, ring, story("Ring"))
    expect titles(edition(tom, book)) == ["Ring", "Cake", "Box", "Attic"]
  })
}

test "a surprise, and what refers to it, opens at midnight where the keeper lives" {
  play(() => {
    (rose, tom) = (keeper(zone: "America/Chicago"), joined("Tom"))
    (tom_id, book) = (add_relative(rose, "Tom"), book_id(rose))
    party = write(rose, story("Party", surprise: Surprise { kept_from: [tom_id], until: march(2) }))
    _ = write(rose, story("Toast", refers_to: [party]))
    expect titles(rose.send(Server.editions.preview(tom_id, march(2)))) == ["Party", "Toast"]

    // It's now 09:00 in UTC, which is 03:00 in Chicago.
    wait(20h + 55m)
    expect titles(edition(tom, book)).is_empty()
    wait(10m)
    expect titles(edition(tom, book)) == ["Party", "Toast"]
  })
}

test "a stranger can't tell that a book exists, and a reader can't preview it as another" {
  play(() => {
    (rose, tom, mal) = (keeper(), keeper("Tom"), joined("Mal"))
    (_, maya_id, book) = (add_relative(rose, "Tom"), add_relative(rose, "Maya"), book_id(rose))
    for id in [copy book, "nothing"] {
      expect edition(mal, id) fails e and e.message == "That scrapbook isn't on your shelf."
    }

    expect mal.send(Server.books.shelf()).shared.is_empty()
    expect edition(anonymous(), book) fails e and e.kind is :signed_out
    expect tom.send(Server.editions.preview(maya_id, none)) fails e and e.kind is :not_found
  })
}

test "a book goes to whoever has the address, in any case, and only while they have it" {
  play(() => {
    (rose, tom, other) = (keeper(), joined("TOM"), joined("Other"))
    (tom_id, book) = (add_relative(rose, "Tom"), book_id(rose))
    expect tom.send(Server.books.shelf()).shared.map(front => front.keeper_name) == ["Rose"]

    change = Edit.of(contact("Tom", "tom@example.com"), contact("Tom", "other@example.com"))
    _ = rose.send(Server.family.update(tom_id, change))
    expect tom.send(Server.books.shelf()).shared.is_empty()
    expect edition(tom, book) fails e and e.kind is :not_found
    expect edition(other, book).reader_name == "Tom"
  })
}
