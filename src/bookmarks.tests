import tasks
import test_tabs { becomes_true, css, wait }
import server/scenarios { kill, start }
import ./helpers { add_relative, book_id, erase, joined, keeper, rewrite, story, write }
import ./main { play }
import ./page_helpers { index_lines }
import ./sample { sample_family }
import ./items

with scenarios

test "a bookmark follows its item to another page, and can be taken out" with test_tabs {
  play(() => {
    family = sample_family()
    tab = family.tom.open_tab("/books/{family.book}?page=3")
    tab.click("Bookmark When to prune")
    tab.click("Index")
    expect index_lines(tab, ".marked") == ["When to prune 3"]

    ids = family.rose.send(Server.items.outline()).items.map(item => item.id)
    family.rose.send(Server.items.move(ids[7], ids[0]))
    expect becomes_true(5s, () => index_lines(tab, ".marked") == ["When to prune 1"])
    wait(1s)
    tab.click(css(".marked a"))
    expect tab.attribute("Bookmark When to prune", "aria-pressed") == "true"
    tab.click("Bookmark When to prune")
    tab.click("Index")
    expect not tab.is_visible("Your bookmarks")
  })
}

test "a bookmark shows at once, and goes back if it can't be saved" with test_tabs {
  play(() => {
    family = sample_family()
    tab = family.tom.open_tab("/books/{family.book}?page=2")
    tab.set_network(:offline)
    tab.click("Bookmark Plum cake")
    expect tab.attribute("Bookmark Plum cake", "aria-pressed") == "true"
    wait(1m)
    expect tab.attribute("Bookmark Plum cake", "aria-pressed") == "false"
  })
}

test "a bookmark is out of sight while its item is hidden, and goes when that's deleted" {
  play(() => {
    (rose, tom) = (keeper(), joined("Tom"))
    (_, book, id) = (add_relative(rose, "Tom"), book_id(rose), write(rose, story("Letter")))
    tom.send(Server.bookmarks.set(id, book, true))
    rewrite(rose, id, story("Letter", :keeper_only))
    expect tom.send(Server.bookmarks.list(book)).is_empty()
    expect tom.send(Server.bookmarks.set(id, book, true)) fails e
      and e.message == "That item isn't in this book."

    kill()
    start([])
    rewrite(rose, id, story("Letter"))
    expect tom.send(Server.bookmarks.list(book)) == [copy id]
    erase(rose, id)
    expect tom.send(Server.bookmarks.list(book)).is_empty()
  })
}

test "relatives who bookmark at the same time each keep their own, and a stranger can't" {
  play(() => {
    simulate(only: [], () => {
      (rose, names) = (keeper(), ["Tom", "Maya", "Walter"])
      for name in names { _ = add_relative(rose, name) }
      (readers, book) = (names.map(name => joined(name)), book_id(rose))
      ids = names.map(name => write(rose, story(name)))
      _ = tasks.map_index(3, i => readers[i].post_call(Server.bookmarks.set(ids[i], book, true)))
      for i, reader in readers { expect reader.send(Server.bookmarks.list(book)) == [ids[i]] }
      expect joined("Mal").send(Server.bookmarks.set(ids[0], book, true)) fails e
        and e.kind is :not_found
    })
  })
}
