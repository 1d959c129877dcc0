// Chapters as readers get them. The page numbers here were worked out by hand.
import server/scenarios
import ./editions
import ./helpers { chapters_in, edition, march }
import ./main { play }
import ./sample { Family, sample_chapters }

with scenarios

test "each edition has just the chapters that have something for its reader, numbered from 1" {
  play(() => {
    Family { rose, tom, maya, book, tom_id, .. } = sample_chapters()
    [toms, mayas, own] = [tom, maya, rose].map(reader => edition(reader, book)) else never
    birthday = rose.send(Server.editions.preview(tom_id, march(20)))
    for opened in [toms, mayas, own, birthday] {
      on_first_page = opened.contents.index.filter(entry => entry.page == 1)
      expect on_first_page.map(entry => entry.title) == ["When to prune"]
    }

    expect toms.contents.pages.size == 4
    expect chapters_in(toms) == ["1. Early days, page 2", "2. Kitchen, page 4"]
    expect chapters_in(mayas)
      == ["1. Early days, page 2", "2. The party, page 4", "3. Kitchen, page 5"]
    expect chapters_in(birthday) == chapters_in(mayas)
    expect chapters_in(own) == [
      "1. Early days, page 2",
      "2. The party, page 4",
      "3. Private, page 5",
      "4. Kitchen, page 6",
    ]
  })
}
