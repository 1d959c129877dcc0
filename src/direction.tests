// Words in Hebrew or Arabic run from the right. These tests ask Chromium which way each part runs.
import test_tabs { BrowserTab, css }
import server/scenarios
import ../share/cover { Cover }
import ../share/writing { Kind }
import ./family
import ./helpers { add_chapter, book_id, change_settings, contact, keeper, story, write }
import ./items { Details }
import ./main { play }
import ./sample { sample_family }

with scenarios, test_tabs

const hebrew = "סבתא אפתה עוגה."
const arabic = "ذهبت جدتي إلى السوق في الصباح."

// The parts that run from the right, without the parts inside them.
fn from_the_right(tab: BrowserTab, within: Str) -> List<Text> {
  tab.texts(css("{within} :dir(ltr) > :dir(rtl)"))
}

test "stories in Hebrew and Arabic run from the right, and an English paragraph from the left" {
  set_time_limit(2m)
  play(() => {
    family = sample_family()
    _ = write(family.rose, story("עוגה", body: "{hebrew}\n\nGrandma baked a cake."))
    _ = write(family.rose, story("السوق", body: arabic))
    tab = family.tom.open_tab("/books/{family.book}?page=3")
    match each("desk", "phone", "paper") {
      "phone" => tab.resize(390, 800)
      "paper" => tab.set_printing(true)
      else => {}
    }

    expect from_the_right(tab, "#page-3") == ["עוגה", hebrew, "السوق", arabic]
    expect tab.texts(css("#page-3 .story p:dir(ltr)")) == ["Grandma baked a cake."]

    // A first line that was beside the bookmark would begin short of the margin.
    if tab.is_visible("Bookmark עוגה") {
      ribbon = tab.bounding_box("Bookmark עוגה")
      expect tab.bounding_box(css("p", text: hebrew)).y >= ribbon.y + ribbon.height
    }
  })
}

// A large first letter is two lines tall, so it makes room for itself in a story of one line.
test "a story has a large first letter unless it begins from the right" {
  play(() => {
    family = sample_family()
    for body in ["It rained.", hebrew, arabic] {
      _ = write(family.rose, story("Short", body: body))
    }

    tab = family.tom.open_tab("/books/{family.book}?page=3")
    stories = tab.bounding_boxes(css("#page-3 .story"))
    lines = tab.bounding_boxes(css("#page-3 .story p"))
    room_below =
      List.filled_by(3, i => stories[i].y + stories[i].height - lines[i].y - lines[i].height)
    expect room_below.map(room => room > 5.0) == [true, false, false]
  })
}

// Whatever she can write is in one script here, and the app's own words are in English.
test "all of her words run in their own direction, on every page, and none of the app's do" {
  set_time_limit(2m)
  (word, is_from_right) = each(("עוגה", true), ("12 سوق", true), ("(Ωμέγα)", false))
  play(() => {
    rose = keeper()
    change_settings(rose, it => it.cover = Cover { title: word, dedication: "{word}\n\n{word}" })
    reader_id = rose.send(Server.family.add(contact(word, "")))

    // Each item runs on to a second page, and refers to those before it.
    var ids = List<Text>()
    chapter_id = add_chapter(rose, word)
    for kind in Kind.all {
      details = story(word, refers_to: ids, body: "{word}.\n\n".repeat(14), chapter_id: chapter_id)
      ids.push(write(rose, Details { ..details, kind, caption: word }))
    }

    tab = rose.open_tab("/preview/{reader_id}")
    tab.click("Lay out every page, to print")
    for part in [".running-head", ".carried", ".see-also", ".bookplate"] {
      expect tab.count(css(part)) > 0
    }

    drawn = tab.texts(css(".binding"))[0].count(word)
    turned = from_the_right(tab, "body").join(" ")
    expect turned.count(word) == if is_from_right { drawn } else { 0 }
    expect turned.replace(word, "").replace(".", "").is_blank()
  })
}

test "a paragraph that runs on goes by its first letter on each page" {
  play(() => {
    rose = keeper()
    _ = write(rose, story("Both", body: "It began in English. " + "{hebrew} ".repeat(100)))
    tab = rose.open_tab("/books/{book_id(rose)}?page=1")
    expect tab.count(css("#page-1 .words p:dir(ltr)")) == 1
    expect tab.count(css("#page-2 .words p:dir(rtl)")) == 1
  })
}
