#!/usr/bin/env python3
"""Saves a large book again and again, as someone would who wanted to fill the server's disk.

Each save rewrites the lists of who may read every item, however small the request was.
"""
import json
import time

from built_server import Refusal, join, running_server

ITEMS, RELATIVES, REFERENCES, TRIES = 100, 60, 20, 1500

# The store tidies its log at about 100 MB a second, and falls ever further behind above that.
MOST_BYTES_AT_ONCE, MOST_BYTES_A_SECOND = 200e6, 5e6


def note(sharing):
    return {"kind": "note", "title": "Note", "caption": "", "body": "Note", "sharing": sharing}


def fill(keeper):
    """Returns the items' ids, and the size of their lists."""
    keeper.call("books/start", zone="UTC", cover={"title": "Heavy"})
    everyone = [keeper.call("family/add", contact={"name": f"r{i}"}) for i in range(RELATIVES)]
    ids, size = [], 0
    for _ in range(ITEMS):
        sharing = {
            "audience": {"chosen": everyone},
            "surprise": {"kept_from": everyone},
            "refers_to": ids[-REFERENCES:],
        }
        ids.append(keeper.call("items/add", details=note(sharing)))
        size += len(json.dumps(sharing))
    return ids, size


def count_saves(save):
    saved = 0
    for turn in range(TRIES):
        try:
            save(turn)
            saved += 1
        except Refusal as refusal:
            assert "saving too quickly" in str(refusal), refusal
    return saved


def main():
    with running_server() as log_path:
        keeper = join("mal", log_path)
        ids, size = fill(keeper)
        started = time.monotonic()
        written = size * count_saves(lambda turn: keeper.call("items/move", id=ids[turn % ITEMS]))
        taken = time.monotonic() - started
        print(f"{written / 1e6:.0f} MB were saved in {taken:.1f} s")
        assert written < MOST_BYTES_AT_ONCE + MOST_BYTES_A_SECOND * taken


main()
