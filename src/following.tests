// An open page follows changes over a connection of its own. These tests look at all that the
// server sends to the browser, whether or not the page shows it.
import test_tabs { wait }
import server/scenarios { TestClient }
import ../share/sharing { Surprise }
import ./bookmarks
import ./books
import ./family
import ./helpers {
  add_chapter, add_relative, edition, erase, march, rename_chapter, rewrite, story, write,
}
import ./items
import ./main { play }
import ./sample { Family, flood, sample_family }

with scenarios, test_tabs

// Ten to a second.
type Tick = Int

// Opens an address in a new browser for a minute, which spans two renewals of the connection.
// Returns all that came after it had loaded, and when.
fn arrivals(
  client: TestClient,
  address: Str,
  browser: Str,
  meanwhile: fn(Tick),
) -> List<(Tick, Text)> {
  tab = client.open_tab(address, browser: browser)
  wait(1s)  // A shelf connects again, to follow its books' dates too.
  (opened, loaded) = (Clock.monotonic(), tab.received_text())

  // The server gives each page a random token, and repeats it at each renewal.
  token = loaded.cut_last('\n').1?.cut('.').0 else ""
  expect token.size == 32

  var found = List<(Tick, Text)>(), seen = loaded.size
  for tick in 0..600 {
    meanwhile(tick)

    // Renewals are due at multiples of 50 ms, and the simulated network delays each by up to 5 ms
    // even when nothing is saved. So this looks between those times.
    wait(opened + 100ms * tick + 125ms - Clock.monotonic())
    received = tab.received_text()
    if received.size > seen { found.push((tick, received[seen..].replace(token, "TOKEN"))) }
    seen = received.size
  }

  tab.close()
  found
}

test "Tom's open page is sent the same bytes at the same times, whatever is done in secret" {
  set_time_limit(120s)
  play(() => {
    Family { rose, tom, maya, book, tom_id, maya_id } = sample_family()
    first_id = edition(rose, book).contents.index[0].id
    surprise = Surprise { kept_from: [tom_id], until: march(20) }
    address: Text = if each(false, true) { "/" } else { "/books/{book}" }
    scenarios.wait(24h, jumps: 2)  // so that the secrets have a later date than what he can read
    quiet = arrivals(tom, address, "quiet", _ => {})

    var secret = "", hint = "", chapter = ""
    busy = arrivals(tom, address, "busy", tick => match tick {
      13 => secret = write(rose, story("For Maya", :chosen([maya_id]), body: flood))
      71 => hint = write(rose, story("Hint", refers_to: [first_id, secret]))
      138 => maya.send(Server.bookmarks.set(first_id, book, true))
      205 => rewrite(rose, secret, story("Party", surprise: surprise))
      251 => rose.send(Server.items.move(secret, first_id))
      284 => chapter = add_chapter(rose, "The party")
      322 => _ = add_relative(rose, "June")
      349 => {
        others = rose.send(Server.family.list()).map(it => it.id).filter(id => id != tom_id)
        rose.send(Server.items.move_together([secret, hint], chapter, others))
      }
      386 => rename_chapter(rose, chapter, "Tom's surprise party")
      417 => erase(rose, hint)
      499 => erase(rose, secret)
      else => {}
    })

    expect not quiet.is_empty() and busy == quiet
  })
}

test "Rose's open page is sent the same bytes at the same times, while Tom puts her book away" {
  set_time_limit(120s)
  play(() => {
    Family { rose, tom, book, .. } = sample_family()
    quiet = arrivals(rose, "/items", "quiet", _ => {})
    busy = arrivals(rose, "/items", "busy", tick => match tick {
      13 | 322 => tom.send(Server.books.set_put_away(book, true))
      205 => tom.send(Server.books.set_put_away(book, false))
      else => {}
    })

    expect not quiet.is_empty() and busy == quiet
  })
}

test "Tom's open page is sent an item when it's opened to him, and nothing of it before" {
  set_time_limit(120s)
  play(() => {
    family = sample_family()
    var id = ""
    sent = arrivals(family.tom, "/books/{family.book}", "phone", tick => match tick {
      10 => id = write(family.rose, story("Treasure", :keeper_only))
      300 => rewrite(family.rose, id, story("Treasure"))
      else => {}
    })

    ticks = sent.filter(it => it.1.contains("Treasure") or it.1.contains(id)).map(it => it.0)
    expect ticks.first() is some(tick) and 300 <= tick < 310
  })
}
