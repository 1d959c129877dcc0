// Arranging chapters, by calling the server.
import tasks
import server/scenarios { kill, start }
import ./helpers {
  add_chapter, add_relative, arrangement, chapter_titles, delete_chapter, erase, joined, keeper,
  rename_chapter, rewrite, story, write,
}
import ./items
import ./main { play }

with scenarios

test "chapters are added last, and can be moved, renamed and deleted" {
  play(() => {
    rose = keeper()
    [a, b, c] = ["A", "B", "C"].map(title => add_chapter(rose, title)) else never
    rose.send(Server.chapters.move(a, c))
    expect chapter_titles(rose) == ["B", "A", "C"]
    rose.send(Server.chapters.move(c, b))
    rose.send(Server.chapters.move(b, b))
    expect chapter_titles(rose) == ["C", "B", "A"]
    rose.send(Server.chapters.move(c, none))
    rename_chapter(rose, a, "A again")
    delete_chapter(rose, b)
    kill()
    start([])
    expect chapter_titles(rose) == ["A again", "C"]
    for moving in [Server.chapters.move(c, b), Server.chapters.move(b, c)] {
      expect rose.send(moving) fails e and e.message == "That chapter has been deleted."
    }
  })
}

test "a title can't look blank or like another's, but a chapter's own can be respelled" {
  play(() => {
    rose = keeper()
    (kitchen, other) = (add_chapter(rose, "Kitchen"), add_chapter(rose, "Someday"))
    for (title, reason) in [
      (" kitchen ", "You already have a chapter with that title."),
      ("Kit\u{ad}chen\u{200b}", "You already have a chapter with that title."),
      ("\u{202a} \u{ad}", "Enter a title that can be seen."),
    ] {
      expect add_chapter(rose, title) fails e and e.message == reason and e.field == "title"
      expect rename_chapter(rose, other, title) fails e and e.message == reason
    }

    rename_chapter(rose, kitchen, "KITCHEN")
    expect chapter_titles(rose) == ["KITCHEN", "Someday"]
  })
}

test "a book has room for 40 chapters" {
  play(() => {
    rose = keeper()
    for number in 1..=40 { _ = add_chapter(rose, "Part {number}") }
    expect add_chapter(rose, "Part 41") fails e and e.message.contains("up to 40 chapters")
    expect chapter_titles(rose).size == 40
  })
}

test "Tom is refused a chapter of Rose's just as one that doesn't exist" {
  play(() => {
    (rose, tom) = (keeper(), if each(false, true) { keeper("Tom") } else { joined("Tom") })
    _ = add_relative(rose, "Tom")
    change = Edit.of(Naming { title: "The party" }, Naming { title: "Mine" })
    [real, made_up] = [add_chapter(rose, "The party"), "nothing"].map(
      id => [
        tom.post_call(Server.chapters.rename(id, change)),
        tom.post_call(Server.chapters.move(id, none)),
        tom.post_call(Server.chapters.delete(Seen.of(Chapter { id, title: "The party" }))),
      ].map(reply => (reply.status(), reply.body))
    ) else never

    expect real == made_up and real.all(reply => reply.0 == 404)
    expect chapter_titles(rose) == ["The party"]
  })
}

test "when two devices add one title at once, exactly one succeeds" {
  play(() => {
    simulate(only: [], () => {
      rose = keeper()
      replies = tasks.map_index(2, i => {
        rose.post_call(Server.chapters.add(Naming { title: ["Kitchen", "kitchen"][i] }))
      })

      expect replies.count(reply => reply.status() < 300) == 1 and chapter_titles(rose).size == 1
    })
  })
}

test "an item goes last in a chapter that's new to it, and otherwise keeps its place" {
  play(() => {
    rose = keeper()
    [one, two] = ["One", "Two"].map(title => add_chapter(rose, title)) else never
    a = write(rose, story("A", chapter_id: two))
    [b, _] = ["B", "C"].map(title => write(rose, story(title, chapter_id: one))) else never
    _ = write(rose, story("D"))
    rewrite(rose, b, story("B again", chapter_id: one))
    expect arrangement(rose) == ["D", "One: B again, C", "Two: A"]
    rewrite(rose, b, story("B", chapter_id: two))
    rewrite(rose, a, story("A"))
    expect arrangement(rose) == ["D, A", "One: C", "Two: B"]
  })
}

test "an item can be moved to any place, and a chapter takes its items along" {
  play(() => {
    rose = keeper()
    [one, two] = ["One", "Two"].map(title => add_chapter(rose, title)) else never
    [a, b, c] = ["A", "B", "C"].map(title => write(rose, story(title))) else never
    rose.send(Server.items.move(a, none, two))
    rose.send(Server.items.move(c, a, two))
    rose.send(Server.items.move(b, none, one))
    expect arrangement(rose) == ["", "One: B", "Two: C, A"]
    rose.send(Server.chapters.move(two, one))
    expect arrangement(rose) == ["", "Two: C, A", "One: B"]
    expect delete_chapter(rose, one) fails e and e.message.contains("Only an empty chapter")
    rose.send(Server.items.move(b, none))
    delete_chapter(rose, one)
    expect arrangement(rose) == ["B", "Two: C, A"]
  })
}

test "items that move together keep her order, and a move that's out of date moves nothing" {
  play(() => {
    rose = keeper()
    [one, gone] = ["One", "Gone"].map(title => add_chapter(rose, title)) else never
    [a, b, erased] = ["A", "B", "Erased"].map(title => write(rose, story(title))) else never
    [c, d] = ["C", "D"].map(title => write(rose, story(title, chapter_id: one))) else never
    erase(rose, erased)
    delete_chapter(rose, gone)
    for (reply, reason) in [
      (rose.post_call(Server.items.move_together([a, erased], one)), "item has been deleted"),
      (rose.post_call(Server.items.move_together([a, a], one)), "ticked twice"),
      (rose.post_call(Server.items.move_together([a, b], gone)), "chapter has been deleted"),
      (rose.post_call(Server.items.move(a, b, one)), "now in another chapter"),
      (rose.post_call(Server.items.move(a, a, one)), "now in another chapter"),
      (rose.post_call(Server.items.add(story("E", chapter_id: gone))), "chose has been deleted"),
    ] {
      expect reply.body.contains(reason)
    }

    expect arrangement(rose) == ["A, B", "One: C, D"]
    rose.send(Server.items.move_together([c, a], one))
    expect arrangement(rose) == ["B", "One: D, A, C"]
    rose.send(Server.items.move_together([c, b, d], none))
    expect arrangement(rose) == ["B, D, C", "One: A"]
  })
}

test "when one device deletes a chapter as another moves an item there, exactly one succeeds" {
  play(() => {
    simulate(only: [], () => {
      rose = keeper()
      (id, cake) = (add_chapter(rose, "Kitchen"), write(rose, story("Cake")))
      replies = tasks.map_index(2, i => if i == 0 {
        rose.post_call(Server.chapters.delete(Seen.of(Chapter { id, title: "Kitchen" })))
      } else {
        rose.post_call(Server.items.move_together([cake], id))
      })

      expect replies.count(reply => reply.status() < 300) == 1
      expect arrangement(rose) == ["Cake"] or arrangement(rose) == ["", "Kitchen: Cake"]
    })
  })
}

test "a move is refused unless she has agreed to each relative whom it would show a chapter" {
  play(() => {
    rose = keeper()
    [tom, maya, _] = ["Tom", "Maya", "June"].map(name => add_relative(rose, name)) else never
    party = add_chapter(rose, "The party")
    diary = write(rose, story("Diary", :keeper_only))
    hint = write(rose, story("Hint", refers_to: [diary]))
    card = write(rose, story("Card", :chosen([tom, maya])))
    cake = write(rose, story("Cake", :chosen([tom])))
    rose.send(Server.items.move_together([diary, hint], party))
    for (agreed, name) in [(maya, "Tom"), (tom, "Maya")] {
      expect rose.send(Server.items.move(card, none, party, [agreed])) fails e
        and e.message.contains("show the chapter to {name}.")
      expect rose.send(Server.items.move_together([cake, card], party, [agreed])) fails e
        and e.message.contains("show the chapter to {name}.")
    }

    expect arrangement(rose) == ["Card, Cake", "The party: Diary, Hint"]
    rose.send(Server.items.move(card, none, party, [tom, maya]))
    rose.send(Server.items.move(cake, diary, party))
    expect arrangement(rose) == ["", "The party: Cake, Diary, Hint, Card"]
  })
}
