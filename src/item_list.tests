// The keeper's list of items, and her chart of who sees what.
import test_tabs { BrowserTab, becomes_true, css, in_row, wait }
import server/scenarios
import ../share/sharing { Audience, Surprise }
import ./helpers { edition, march, own_titles, story, titles, write }
import ./main { play }
import ./sample { Family, sample_family }

with scenarios, test_tabs

fn badges(tab: BrowserTab, title: Str) -> List<Text> { tab.texts(in_row(title, css(".badge"))) }

test "each item says who it's for, and who else it's hidden from" {
  play(() => {
    tab = sample_family().rose.open_tab("/items")
    expect badges(tab, "Plum cake") == ["Whole family"]
    expect badges(tab, "My mother's ring") == ["For Maya"]
    expect badges(tab, "Diary") == ["Only you"]
    expect badges(tab, "Tom's fiftieth") == ["Whole family", "Surprise for Tom until Mar 20, 2027"]
    expect badges(tab, "Birthday pie") == ["Whole family", "Hidden from Tom along with “A toast”"]
  })
}

test "a surprise says when it opened, and then holds nothing back" {
  play(() => {
    family = sample_family()
    wait(24h * 19)
    tab = family.rose.open_tab("/items")
    expect badges(tab, "Tom's fiftieth") == ["Whole family", "Opened for Tom on Mar 20, 2027"]
    expect badges(tab, "Birthday pie") == ["Whole family"]
  })
}

test "a surprise that's still hers alone isn't said to have opened" {
  play(() => {
    family = sample_family()
    surprise = Surprise { kept_from: [family.tom_id], until: march(2) }
    _ = write(family.rose, story("Card", :keeper_only, surprise: surprise))
    wait(24h)
    tab = family.rose.open_tab("/items")
    expect badges(tab, "Card") == ["Only you", "Still hidden from Tom, though Mar 2, 2027 has come"]
  })
}

test "a surprise is said to have opened for just those whose edition has it" {
  play(() => {
    Family { rose, tom, maya, book, tom_id, maya_id } = sample_family()
    surprise = Surprise { kept_from: [tom_id, maya_id], until: march(2) }
    audiences: List<Audience> = [:family, :keeper_only, :chosen([tom_id]), :chosen([maya_id])]
    targets = audiences.map(audience => write(rose, story("Target", audience)))
    var cards = List<Text>()
    for audience in audiences {
      for target in targets {
        title = "Card {cards.size + 10}"
        _ = write(rose, story(title, audience, surprise: surprise, refers_to: [target]))
        cards.push(title)
      }
    }

    wait(24h)
    tab = rose.open_tab("/items")
    for (name, reader) in [("Tom", tom), ("Maya", maya)] {
      in_edition = titles(edition(reader, book))
      for card in cards {
        about_them = badges(tab, card).filter(badge => badge.contains(name))
        expect about_them.any(badge => badge.starts_with("Opened")) == in_edition.has(card)
        expect about_them.any(badge => badge.starts_with("Still hidden")) != in_edition.has(card)
      }
    }
  })
}

test "a move shows at once, and reaches the readers even if its reply is lost" {
  play(() => {
    family = sample_family()
    tab = family.rose.open_tab("/items")
    tab.set_network(each(:late_request(5s), :lost_reply(1)))
    tab.focus(in_row("Plum cake", css("button")))
    for key in ["space", "up", "up", "space"] { tab.press(key) }
    first_three: List<Text> = ["Plum cake", "The night of the flood", "My mother's ring"]
    expect tab.texts(css(".item h2"))[..3] == first_three
    wait(10s)
    expect tab.texts(css(".item h2")) == own_titles(family.rose)
    expect titles(edition(family.maya, family.book))[..3] == first_three
  })
}

test "the chart says whether each relative reads each item, and why not" {
  play(() => {
    tab = sample_family().rose.open_tab("/who-sees-what")
    expect tab.texts(css("thead th")) == ["Item", "Tom", "Maya", "Walter"]
    expect tab.texts(css("tbody td:nth-child(2)")) == [
      "Can read it",
      "Not for them",
      "Can read it",
      "A surprise until Mar 20, 2027",
      "Hidden along with “Tom's fiftieth”",
      "Hidden along with “A toast”",
      "Not for them",
      "Can read it",
    ]
    expect tab.texts(in_row("My mother's ring", css(".standing")))
      == ["Not for them", "Can read it", "Not for them"]
  })
}
