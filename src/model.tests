// Compares the real server with a slow, plain model, as the keeper makes changes at random.
import server/scenarios { TestClient }
import ../share/sharing { Audience, Surprise }
import ./account { joined }
import ./helpers {
  add_relative, book_id, edition, erase, keeper, march, rewrite, story, titles, write,
}
import ./items { Details }
import ./main { play }

type Choice = everyone | tom | maya | nobody | surprise_for_tom

// Each number picks one of the items that are there at the time.
type Step = add(Choice, u8?) | change(u8, Choice, u8?) | move(u8, u8) | delete(u8)

data Plain { id: Text, title: Text, choice: Choice, target: Text? }

data World { rose: TestClient, tom_id: Text, maya_id: Text, items: List<Plain> = [] }

// Follows the item's references one at a time, for long enough to go round any circle.
fn World.shows(self, item: Plain, allowed: [Choice]) -> Bool {
  var link = copy item
  for _ in @items {
    if not allowed.has(link.choice) { return false }
    link = @items.first_where(other => other.id == link.target) else return true
  }

  true
}

fn World.titles_for(self, allowed: [Choice]) -> List<Text> {
  @items.filter(item => @shows(item, allowed)).map(item => item.title)
}

fn World.details(self, item: Plain) -> Details {
  audience: Audience = match item.choice {
    :everyone | :surprise_for_tom => :family
    :tom => :chosen([@tom_id])
    :maya => :chosen([@maya_id])
    :nobody => :keeper_only
  }

  var details = story(item.title, audience)
  if item.target is some(id) { details.sharing.refers_to.push(id) }
  if item.choice is :surprise_for_tom {
    details.sharing.surprise = Surprise { kept_from: [@tom_id], until: march(20) }
  }

  details
}

fn World.pick(self, number: u8?) -> Text? {
  if @items.is_empty() { none } else { @items[Int(try number) % @items.size].id }
}

fn World.apply(edit self, step: Step, title: Str) {
  match step {
    :add(choice, target) => {
      item = Plain { id: "", title, choice, target: @pick(target) }
      @items.push(Plain { ..item, id: write(@rose, @details(item)) })
    }
    :change(number, choice, target) => {
      id = @pick(number) else return
      item = Plain {
        id,
        title,
        choice,
        target: if @pick(target) == id { none } else { @pick(target) },
      }

      rewrite(@rose, id, @details(item))
      @items = @items.map(other => if other.id == id { item } else { other })
    }
    :move(number, next_number) => {
      (id, next) = (@pick(number) else return, @pick(next_number))
      @rose.send(Server.items.move(id, next))
      if id == next { return }
      moved = @items.filter(item => item.id == id)
      others = @items.filter(item => item.id != id)
      @items = others.flat_map(item => if item.id == next { moved + [item] } else { [item] })
    }
    :delete(number) => {
      id = @pick(number) else return
      is_needed = @items.any(item => item.target == id)
      expect (erase(@rose, id) fails _) == is_needed
      if not is_needed { @items.retain(item => item.id != id) }
    }
  }
}

test "after every change, each edition has what the model says" (steps: List<Step>) with scenarios {
  set_time_limit(120s)
  play(() => {
    (rose, tom, maya) = (keeper(), joined("Tom"), joined("Maya"))
    book = book_id(rose)
    var world = World {
      tom_id: add_relative(rose, "Tom"),
      maya_id: add_relative(rose, "Maya"),
      rose,
    }

    for number, step in steps {
      world.apply(step, "Item {number}")
      expect titles(edition(tom, book)) == world.titles_for([:everyone, :tom])
      expect titles(edition(maya, book)) == world.titles_for([:everyone, :maya, :surprise_for_tom])
    }
  })
}
