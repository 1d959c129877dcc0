#!/usr/bin/env python3
"""Times a reader's empty edition and its date, when the book is empty and when it's one long hidden chain.

The server has to look at who may read each item, so the times aren't equal. This fails if it goes
over the chain again and again, which once made the reply twenty times slower.
"""
import time

from built_server import book_id_of, item, join, new_keeper, running_server
from limits import MOST_CHAPTERS, MOST_ITEMS

TRIES, MOST_SLOWDOWN = 300, 4


def write_chain(keeper, is_secret_last):
    """Each item refers to its neighbor, and the one at the end is the keeper's alone."""
    targets = []
    for _ in range(MOST_ITEMS):
        audience = "family" if targets else "keeper_only"
        id = keeper.call("items/add", details=item("Link", audience=audience, refers_to=targets))
        if targets and is_secret_last:
            keeper.call("items/move", id=id, before=targets[0])
        targets = [id]


def share_out(keeper):
    """Puts the items in as many chapters as there can be."""
    ids = [item["id"] for item in keeper.call("items/outline")["items"]]
    for number in range(MOST_CHAPTERS):
        chapter_id = keeper.call("chapters/add", naming={"title": f"Part {number}"})
        keeper.call("items/move_together", ids=ids[number::MOST_CHAPTERS], chapter_id=chapter_id)


def time_edition(reader, book_id):
    started = time.perf_counter()
    contents = reader.call("editions/open", book_id=book_id)["contents"]
    taken = time.perf_counter() - started
    assert contents == {"index": [], "pages": []}
    return taken


def time_date(reader, book_id):
    started = time.perf_counter()
    day = reader.call("editions/last_written", book_id=book_id)
    taken = time.perf_counter() - started
    assert day is None
    return taken


def main():
    with running_server() as log_path:
        keepers = [new_keeper(name, log_path) for name in ["ada", "bea", "cora", "dot"]]
        for keeper in keepers:
            keeper.call("family/add", contact={"name": "Tom", "email": "tom@example.com"})
        book_ids = [book_id_of(keeper) for keeper in keepers]
        write_chain(keepers[1], is_secret_last=True)
        write_chain(keepers[2], is_secret_last=False)
        write_chain(keepers[3], is_secret_last=False)
        share_out(keepers[3])

        # The books take turns, and each has its best time, so a busy machine doesn't favor one.
        tom = join("tom", log_path)
        for time_reply in [time_edition, time_date]:
            rounds = [[time_reply(tom, id) for id in book_ids] for _ in range(TRIES)]
            empty, *chains = [min(times) for times in zip(*rounds)]
            print(f"empty: {empty * 1000:.2f} ms, hidden chain: {max(chains) * 1000:.2f} ms")
            assert max(chains) < empty * MOST_SLOWDOWN


main()
