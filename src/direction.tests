// Words in Hebrew or Arabic run from the right. These tests ask Chromium which way each part runs.
import test_tabs { BrowserTab, css }
import server/scenarios
import ./helpers { story, write }
import ./main { play }
import ./sample { sample_family }

with scenarios, test_tabs

const hebrew = "סבתא אפתה עוגה."
const arabic = "ذهبت جدتي إلى السوق في الصباح."

// The parts that run from the right, without the parts inside them.
fn from_the_right(tab: BrowserTab, within: Str) -> List<Text> {
  tab.texts(css("{within} :dir(ltr) > :dir(rtl)"))
}

test "stories in Hebrew and Arabic run from the right, and an English paragraph from the left" {
  set_time_limit(2m)
  play(() => {
    family = sample_family()
    _ = write(family.rose, story("עוגה", body: "{hebrew}\n\nGrandma baked a cake."))
    _ = write(family.rose, story("السوق", body: arabic))
    tab = family.tom.open_tab("/books/{family.book}?page=3")
    match each("desk", "phone", "paper") {
      "phone" => tab.resize(390, 800)
      "paper" => tab.set_printing(true)
      else => {}
    }

    expect from_the_right(tab, "#page-3") == ["עוגה", hebrew, "السوق", arabic]
    expect tab.texts(css("#page-3 .story p:dir(ltr)")) == ["Grandma baked a cake."]
  })
}

// A large first letter is two lines tall, so it makes room for itself in a story of one line.
test "a story has a large first letter unless it begins from the right" {
  play(() => {
    family = sample_family()
    for body in ["It rained.", hebrew, arabic] {
      _ = write(family.rose, story("Short", body: body))
    }

    tab = family.tom.open_tab("/books/{family.book}?page=3")
    stories = tab.bounding_boxes(css("#page-3 .story"))
    lines = tab.bounding_boxes(css("#page-3 .story p"))
    room_below =
      List.filled_by(3, i => stories[i].y + stories[i].height - lines[i].y - lines[i].height)
    expect room_below.map(room => room > 5.0) == [true, false, false]
  })
}
