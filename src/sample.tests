// A family and its scrapbook, for the scenes that use the page and for screenshots.
import server/scenarios { TestClient }
import ../share/cover { Cover }
import ../share/sharing { Surprise }
import ../share/writing { Kind }
import ./books
import ./family
import ./helpers { add_chapter, add_relative, book_id, contact, id_of, joined, march, story, write }
import ./items { Details }

pub data Family {
  rose: TestClient,
  tom: TestClient,
  maya: TestClient,
  book: Text,
  tom_id: Text,
  maya_id: Text,
}

// Tom is kept from the party until March 20, and so from the toast and the pie, which lead to it.
// Only Maya may read about the ring. Walter has no address, and nobody reads the diary.
pub fn sample_family() -> Family {
  (rose, tom, maya) = (joined("Rose"), joined("Tom"), joined("Maya"))
  dedication = "For everyone who ever sat at my table, and asked for seconds."
  rose.send(Server.books.start("UTC", Cover { title: "The House on Alder Lane", dedication }))
  (tom_id, maya_id) = (add_relative(rose, "Tom"), add_relative(rose, "Maya"))
  _ = rose.send(Server.family.add(contact("Walter", "")))

  surprise = Surprise { kept_from: [tom_id], until: march(20) }
  dance = write(rose, of_kind(:story, "Summer 1958", story("The night of the flood", body: flood)))
  _ = write(rose, of_kind(:story, "", story("My mother's ring", :chosen([maya_id]), body: ring)))
  _ = write(
    rose,
    of_kind(:recipe, "Serves eight", story("Plum cake", refers_to: [dance], body: cake)),
  )
  party = write(rose, of_kind(:note, "", story("Tom's fiftieth", surprise: surprise, body: plans)))
  toast = write(
    rose,
    of_kind(
      :note,
      "",
      story("A toast", refers_to: [party], body: "To my boy, who was late even for his own birth."),
    ),
  )
  _ = write(
    rose,
    of_kind(
      :recipe,
      "",
      story(
        "Birthday pie",
        refers_to: [toast],
        body: "Lemon, of course. Bring it in after the toast.",
      ),
    ),
  )
  _ = write(rose, of_kind(:note, "", story("Diary", :keeper_only, body: "Not yet.")))
  _ = write(rose, of_kind(:note, "Pinned by the back door", story("When to prune", body: pruning)))
  Family { book: book_id(rose), rose, tom, maya, tom_id, maya_id }
}

// The same book, in chapters. "When to prune" is in none.
pub fn sample_chapters() -> Family {
  family = sample_family()
  everyone = family.rose.send(Server.family.list()).map(member => member.id)
  chapters: List<(Text, List<Text>)> = [
    ("Early days", ["The night of the flood", "My mother's ring"]),
    ("The party", ["Tom's fiftieth", "A toast"]),
    ("Private", ["Diary"]),
    ("Kitchen", ["Plum cake", "Birthday pie"]),
    ("Someday", []),
  ]

  for (title, item_titles) in chapters {
    ids = item_titles.map(it => id_of(family.rose, it))
    family.rose.send(Server.items.move_together(ids, add_chapter(family.rose, title), everyone))
  }

  family
}

fn of_kind(kind: Kind, caption: Str, details: Details) -> Details {
  Details { ..details, kind, caption }
}

pub const flood = """
  It had rained for nine days when the river came over the bottom field. My father said that it would stop at the gate, because it always had. By supper it was in the hen house, and by nine we were carrying the good chairs upstairs.

  That was when a boy in a borrowed rowboat knocked on the landing window. He had come to rescue us, he said, but he had lost an oar on the way, and wondered if we had one. My mother passed him the bread paddle. He ferried all six of us to the chapel with it, two at a time, and went back for the hens.

  We spent the night in the choir loft with half the village. Somebody had saved an accordion, and nobody had saved any food but my mother, who had a plum cake under her coat. She cut it into thirty-one pieces with a length of thread. The boy said that he wasn't hungry, and gave his to me.

  He brought the paddle back on Sunday, sanded and oiled. The next Sunday he came to ask whether it was holding up. You all knew him as Grandpa, and it hangs over my stove.
  """

const ring = "It's in the blue tin behind the flour. It was hers and then mine, Maya, and I'd like it to be yours."

const cake = """
  12 ripe plums, halved
  1 cup each of flour and sugar
  1 stick of butter, and 2 eggs

  Beat everything but the plums. Press them in, cut side up, and bake at 350° for an hour. It's better the next day, if you can hide it.
  """

const plans = "Six o'clock on the twentieth, in the orchard. Park behind the barn, and not a word!"
const pruning = "Plums in July, apples in January. Never on a wet day, and never when you're cross."
