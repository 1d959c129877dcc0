#!/usr/bin/env python3
"""Times the layout of odd text against that of prose with as many characters.

An open page has its edition laid out again every two seconds, on cores that all families share.
"""
import time

from built_server import join, running_server

ITEMS, LONGEST_BODY, TRIES, MOST_SLOWDOWN = 40, 12_000, 20, 15
ACCENT = "\u0301"

# Each is cut to the longest that an item can be.
BODIES = {
    "prose": "This is a sentence of a story. " * 400,
    "lines-then-accents": "a\n" * 99 + "e" + ACCENT * LONGEST_BODY,
    "lines-then-joiners": "a\n" * 99 + "👩\u200d" * LONGEST_BODY,
    "sentences-then-accents": "a. " * 66 + "e" + ACCENT * LONGEST_BODY,
    "accents-in-each-line": ("e" + ACCENT * 28 + "\n") * 399 + "e" * 30,
    "flags": "🇬" * LONGEST_BODY,
    "blanks": "a" + " " * (LONGEST_BODY - 2) + "b",
}


def write_book(keeper, body):
    """Returns a function that times the keeper's own copy."""
    keeper.call("books/start", zone="UTC", cover={"title": "Odd"})
    sharing = {"audience": "family", "refers_to": []}
    details = {"kind": "note", "title": "Odd", "caption": "", "body": body, "sharing": sharing}
    for _ in range(ITEMS):
        keeper.call("items/add", details=details)
    book_id = keeper.call("books/shelf")["own"]["id"]

    def time_edition():
        started = time.perf_counter()
        keeper.reply_to("editions/open", book_id=book_id)
        return time.perf_counter() - started

    return time_edition


def main():
    with running_server() as log_path:
        timers = [write_book(join(name, log_path), body[:LONGEST_BODY]) for name, body in BODIES.items()]

        # The books take turns, and each has its best time, so a busy machine doesn't favor one.
        rounds = [[timer() for timer in timers] for _ in range(TRIES)]
        best = dict(zip(BODIES, map(min, zip(*rounds))))
        print(", ".join(f"{name}: {taken * 1000:.1f} ms" for name, taken in best.items()))
        assert max(best.values()) < best["prose"] * MOST_SLOWDOWN


main()
