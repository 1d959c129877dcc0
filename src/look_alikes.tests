// She picks relatives and items by what she sees. If two looked the same, a secret could go to the
// wrong person, with every proof still true.
import calls { Edit }
import test_tabs { css, role }
import server/scenarios
import ./family
import ./helpers { add_relative, contact, keeper, story, write }
import ./items
import ./main { play }

with scenarios

// Each row has several ways to type what's read as one name.
const spellings: List<List<Text>> = [
  [
    "Zoé Ann", "zoé ann", " Zoé Ann ", "Zoé  Ann", "Zoé\u{a0}Ann", "Zoé\tAnn", "Zoe\u{301} Ann",
    "Zoé Ann\u{200b}", "\u{202a}Zoé Ann\u{202c}", "Zo\u{ad}é \u{200b} Ann",
  ],
  ["Zoe Ann", "Zoe \u{3000}Ann"],
  ["ZoéAnn", "Zoé\u{200b}Ann"],
]

test "a relative can be added or renamed unless their name would read as another's" {
  play(() => {
    rose = keeper()
    (row, other) = (each(0..3), add_relative(rose, "Tom"))
    _ = rose.send(Server.family.add(contact(spellings[row][1], "")))
    for other_row, names in spellings {
      for name in names {
        was = rose.send(Server.family.list())[0].contact
        renaming = Server.family.update(other, Edit.of(was, contact(name, "")))
        expect (rose.send(renaming) fails _) == (other_row == row)
        expect rose.send(Server.family.add(contact(name, ""))) fails e and e.field == "name"
      }
    }
  })
}

test "two items never read the same where she marks a reference, and each marks its own"
    with test_tabs {
  play(() => {
    rose = keeper()
    ids = [copy spellings[0][0], spellings[0][each(0..10)]].map(title => write(rose, story(title)))
    tab = rose.open_tab("/items/new")
    tab.type("Title", "Hint")
    tab.type("Your words", "Ask her.")
    tab.type("Does it refer to other items?", "ann")

    // She can't tell the spellings apart, so only what follows them counts.
    choices = tab.texts(role(:option))
    endings = choices.map(choice => (choice.cut_text("nn").1 else "").bytes.filter(it => it < 128))
    expect choices.size == 2 and endings[0] != endings[1]

    picked = each(0, 1)
    tab.click(css("[role=option]:nth-of-type({picked + 1})"))
    tab.click("Add to my book")
    expect rose.send(Server.items.outline()).items[2].sharing.refers_to == [ids[picked]]
  })
}
