import tasks
import server/scenarios { kill, start, wait }
import ../share/sharing { Surprise }
import ./helpers { add_relative, erase, keeper, march, own_titles, rewrite, story, write }
import ./main { play }
import ./family

with scenarios

test "items are added last, and can be moved, rewritten and deleted" {
  play(() => {
    rose = keeper()
    [a, b, c] = ["A", "B", "C"].map(title => write(rose, story(title))) else never
    rose.send(Server.items.move(a, c))
    expect own_titles(rose) == ["B", "A", "C"]
    rose.send(Server.items.move(c, b))
    rose.send(Server.items.move(b, b))
    expect own_titles(rose) == ["C", "B", "A"]
    rose.send(Server.items.move(c, none))
    rewrite(rose, a, story("A again"))
    erase(rose, b)
    expect own_titles(rose) == ["A again", "C"]
    expect rose.send(Server.items.move(c, b)) fails e and e.message == "That item has been deleted."
  })
}

test "a choice of readers that wouldn't do what she meant is refused" {
  play(() => {
    rose = keeper()
    (tom, id) = (add_relative(rose, "Tom"), write(rose, story("Saved")))
    refusals = [
      (story("A", :chosen([])), "Tick the relatives who may"),
      (story("A", :chosen(["gone"])), "has been removed"),
      (story("A", :chosen([tom, tom])), "ticked twice"),
      (story("A", surprise: Surprise { kept_from: [], until: none }), "a surprise for"),
      (story("A", surprise: Surprise { kept_from: ["gone"], until: none }), "has been removed"),
      (story("A", surprise: Surprise { kept_from: [tom], until: march(1) }), "has already come"),
      (story("A", refers_to: ["gone"]), "has been deleted"),
      (story("A", refers_to: ["same", "same"]), "same item twice"),
      (story("A", refers_to: List.filled_by(21, i => "{i}")), "up to 20 others"),
    ]

    for (details, reason) in refusals {
      expect write(rose, details) fails e and e.message.contains(reason)
      expect rewrite(rose, id, details) fails e and e.message.contains(reason)
    }

    expect rewrite(rose, id, story("A", refers_to: [id])) fails e and e.message.contains("itself")
    expect own_titles(rose) == ["Saved"]
  })
}

test "an item can still be edited after its surprise has opened" {
  play(() => {
    rose = keeper()
    surprise = Surprise { kept_from: [add_relative(rose, "Tom")], until: march(2) }
    id = write(rose, story("Letter", surprise: surprise))
    wait(48h)
    rewrite(rose, id, story("Birthday letter", surprise: surprise))
    expect own_titles(rose) == ["Birthday letter"]
  })
}

test "a relative can be unticked from a surprise that has opened, and then removed" {
  play(() => {
    rose = keeper()
    (tom, maya) = (add_relative(rose, "Tom"), add_relative(rose, "Maya"))
    id = write(rose, story("Letter", surprise: Surprise {
      kept_from: [tom, maya],
      until: march(2),
    }))

    wait(48h)
    rewrite(rose, id, story("Letter", surprise: Surprise { kept_from: [maya], until: march(2) }))
    rose.send(Server.family.remove(Seen.of(rose.send(Server.family.list())[0])))
  })
}

test "an edit is refused just if it promises someone a new surprise on a day that has come" {
  play(() => {
    rose = keeper()
    [tom, maya, june] = ["Tom", "Maya", "June"].map(name => add_relative(rose, name)) else never
    saved = story("Letter", surprise: Surprise { kept_from: [tom, maya], until: march(3) })
    groups: List<List<Text>> = [
      [tom],
      [maya],
      [june],
      [tom, maya],
      [maya, tom],
      [tom, june],
      [tom, maya, june],
    ]
    day = each(2..=5)
    ids = groups.map(_ => write(rose, saved))
    wait(72h, jumps: 2)  // to March 4
    for i, kept_from in groups {
      edited = story("Letter", surprise: Surprise { kept_from, until: march(day) })
      is_new_to_someone = day != 3 or kept_from.has(june)
      expect (rewrite(rose, ids[i], edited) fails _) == (is_new_to_someone and day <= 4)
    }
  })
}

test "an item or a relative can't be removed while an item names them" {
  play(() => {
    rose = keeper()
    (tom, secret) = (add_relative(rose, "Tom"), write(rose, story("Secret", :keeper_only)))
    surprise = Surprise { kept_from: [tom], until: none }
    hint = write(
      rose,
      each(
        story("Hint", :chosen([tom]), refers_to: [secret]),
        story("Hint", surprise: surprise, refers_to: [secret]),
      ),
    )
    removing_tom = Server.family.remove(Seen.of(rose.send(Server.family.list())[0]))
    expect erase(rose, secret) fails e and e.message.contains("“Hint” refers to this item.")
    expect rose.send(removing_tom) fails e and e.message.contains("Some of your items name Tom.")
    erase(rose, hint)
    erase(rose, secret)
    rose.send(removing_tom)
  })
}

test "a screen that's out of date can't uncover or delete an item" {
  play(() => {
    rose = keeper()
    id = write(rose, story("Plans"))
    stale = rose.send(Server.items.one(id))
    rewrite(rose, id, story("Plans", :keeper_only))
    expect rose.send(Server.items.update(id, Edit.of(stale.details, story("Our plans")))) fails e
      and e.code == "changed_elsewhere"
    expect rose.send(Server.items.delete(Seen.of(stale))) fails e and e.code == "changed_elsewhere"
  })
}

test "when one device deletes an item as another refers to it, exactly one succeeds" {
  play(() => {
    simulate(only: [], () => {
      rose = keeper()
      secret = rose.send(Server.items.one(write(rose, story("Secret", :keeper_only))))
      replies = tasks.map_index(2, i => if i == 0 {
        rose.post_call(Server.items.delete(Seen.of(secret)))
      } else {
        rose.post_call(Server.items.add(story("Hint", refers_to: [secret.id])))
      })

      expect replies.count(reply => reply.status() < 300) == 1
      expect own_titles(rose).is_empty() or own_titles(rose) == ["Secret", "Hint"]
    })
  })
}

test "an item is saved once, even if the server crashes or its disk fails" {
  play(() => {
    rose = keeper()
    same_call = rose.with_header("idempotency-key", "first-story")
    _ = simulate(() => same_call.post_call(Server.items.add(story("Once"))))
    _ = write(same_call, story("Once"))
    kill()
    start([])
    expect own_titles(rose) == ["Once"]
  })
}
