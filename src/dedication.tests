// The dedication on the title page. Text that's read back has no line breaks, so these measure it.
import test_tabs { BrowserTab, becomes_true, css }
import server/scenarios { TestClient }
import ../share/cover { Cover }
import ./helpers { book_id, change_settings, keeper, rewrite, story, write }
import ./items { Details }
import ./main { play }
import ./sample { sample_family }

with scenarios, test_tabs

fn dedicate(rose: TestClient, dedication: Str) {
  tab = rose.open_tab("/items/cover")
  tab.type("Dedication (optional)", dedication)
  tab.click("Save")
  expect tab.address() == "/items"
}

// How tall the part is, in lines of the title page.
fn lines_in(tab: BrowserTab, part: Str) -> Text {
  (tab.bounding_box(css(part)).height / tab.bounding_box(css(".byline")).height).to_fixed(1)
}

test "a dedication keeps its lines and its gap, in a preview and in print too" {
  set_time_limit(2m)
  play(() => {
    family = sample_family()
    dedicate(family.rose, "For Tom\nFor Maya\n\nWith love\nRose")
    preview = family.rose.open_tab("/preview/{family.tom_id}")
    own = family.tom.open_tab("/books/{family.book}")
    paper = family.tom.open_tab("/books/{family.book}")
    paper.click("Lay out every page, to print")
    paper.set_printing(true)
    for tab in [preview, own, paper] {
      // Four lines, and the gap between an item's paragraphs.
      expect lines_in(tab, ".dedication") == "4.5"
      expect tab.texts(css(".dedication p")) == ["For Tom For Maya", "With love Rose"]
      expect tab.is_visible("3 items on 3 pages")
    }
  })
}

test "a dedication of 100 lines covers nothing else" {
  set_time_limit(2m)
  play(() => {
    family = sample_family()
    dedicate(family.rose, "a\n".repeat(100))
    tab = family.tom.open_tab("/books/{family.book}")
    match each("desk", "phone", "paper") {
      "phone" => tab.resize(390, 800)
      "paper" => tab.set_printing(true)
      else => {}
    }

    expect lines_in(tab, ".dedication p") == "100.0" and lines_in(tab, ".dedication") == "100.0"
    page = tab.bounding_box(css(".title-page"))
    var bottom = page.y
    for part in tab.bounding_boxes(css(".title-page > *")) {
      expect part.y >= bottom
      bottom = part.y + part.height
    }

    expect bottom <= page.y + page.height
  })
}

test "the index is as tall as the title page, which a long index doesn't stretch" {
  set_time_limit(2m)
  play(() => {
    rose = keeper()
    for number in 0..30 { _ = write(rose, story("Story {number}")) }
    lines = each(1, 20)
    dedicate(rose, "Tom\n".repeat(lines))
    tab = rose.open_tab("/books/{book_id(rose)}")
    (title, index) = (tab.bounding_box(css(".title-page")), tab.bounding_box(css(".index-page")))
    expect index.height == title.height and (title.height == 656.0) == (lines == 1)
    expect tab.bounding_box(css(".titles")).height < index.height
  })
}

const kinds_of_line: [Str] = ["Tom", "  Maya ", "", "  "]

test "a dedication takes the same lines and gaps as an item with the same words" {
  set_time_limit(3m)
  first = kinds_of_line[each(0..4)]
  play(() => {
    rose = keeper()
    id = write(rose, story("The same"))
    tab = rose.open_tab("/books/{book_id(rose)}")
    tab.click("Lay out every page, to print")
    for second in kinds_of_line {
      for third in kinds_of_line {
        text = "{first}\nFor\n{second}\n{third}\nRose\n{first}"
        rewrite(rose, id, Details { ..story("The same", body: text), kind: :recipe })
        title = "Take {second.size}-{third.size}"
        change_settings(rose, it => it.cover = Cover { title, dedication: text })
        expect becomes_true(5s, () => tab.is_visible(title))
        expect lines_in(tab, ".dedication") == lines_in(tab, ".recipe .words")
      }
    }
  })
}
