#!/usr/bin/env python3
"""Times the layout of odd text against that of prose with as many characters.

An open page has its edition laid out again every two seconds, on cores that all families share.
"""
import time

from built_server import book_id_of, item, new_keeper, running_server
from limits import LONGEST_BODY

ITEMS, TRIES, MOST_SLOWDOWN = 40, 20, 15
ACCENT = "\u0301"

# Each is cut to the longest that an item can be.
BODIES = {
    "prose": "This is a sentence of a story. " * 400,
    "lines-then-accents": "a\n" * 99 + "e" + ACCENT * LONGEST_BODY,
    "lines-then-joiners": "a\n" * 99 + "👩\u200d" * LONGEST_BODY,
    "sentences-then-accents": "a. " * 66 + "e" + ACCENT * LONGEST_BODY,
    "accents-in-each-line": ("e" + ACCENT * 28 + "\n") * 399 + "e" * 30,
    "flags": "🇬" * LONGEST_BODY,
    "blanks": "a" + " " * (LONGEST_BODY - 2) + "b",
}


def write_book(keeper, body):
    """Returns a function that times the keeper's own copy."""
    for _ in range(ITEMS):
        keeper.call("items/add", details=item(body))
    book_id = book_id_of(keeper)

    def time_edition():
        started = time.perf_counter()
        keeper.reply_to("editions/open", book_id=book_id)
        return time.perf_counter() - started

    return time_edition


def main():
    with running_server() as log_path:
        timers = [
            write_book(new_keeper(name, log_path), body[:LONGEST_BODY]) for name, body in BODIES.items()
        ]

        # The books take turns, and each has its best time, so a busy machine doesn't favor one.
        rounds = [[timer() for timer in timers] for _ in range(TRIES)]
        best = dict(zip(BODIES, map(min, zip(*rounds))))
        print(", ".join(f"{name}: {taken * 1000:.1f} ms" for name, taken in best.items()))
        assert max(best.values()) < best["prose"] * MOST_SLOWDOWN


main()
