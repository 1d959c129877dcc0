#!/usr/bin/env python3
"""Saves a large book again and again, as someone would who wanted to fill the server's disk.

Each save rewrites the lists of who may read every item, however small the request was. `most_growth`
in limits.py says how this differs from floods.py.
"""
import json
import time

from built_server import Refusal, item, naming_twice, new_keeper, running_server
from limits import MOST_REFERENCES, MOST_RELATIVES, most_growth

ITEMS, TRIES = 100, 600
RELATIVES = MOST_RELATIVES - 1  # That leaves room to add one.


def fill(keeper):
    """Returns the items' ids, and the size of their lists."""
    everyone = [keeper.call("family/add", contact={"name": f"r{i}"}) for i in range(RELATIVES)]
    ids, size = [], 0
    for _ in range(ITEMS):
        details = item("Note", **naming_twice(everyone), refers_to=ids[-MOST_REFERENCES:])
        ids.append(keeper.call("items/add", details=details))
        size += len(json.dumps(details["sharing"]))
    return ids, size


def ways_to_save(keeper, ids):
    """Between them, these use every mutation that changes a book. Each call saves it once."""
    call = keeper.call
    chapter_ids = [call("chapters/add", naming={"title": title}) for title in ["First", "Second"]]

    def change(name, was, now, **arguments):
        call(name, change={"was": was, "now": now}, **arguments)

    def move(turn):
        call("items/move", id=ids[turn % ITEMS])

    def edit(turn):
        was = call("items/one", id=ids[0])["details"]
        unmarked = {**was["sharing"], "refers_to": []}
        sharing = unmarked if was["sharing"]["refers_to"] else {**unmarked, "refers_to": ids[1:2]}
        change("items/update", was, {**was, "sharing": sharing}, id=ids[0])

    added = []

    def add_or_delete(_turn):
        if added:
            call("items/delete", seen=call("items/one", id=added[0]))
            added.clear()
        else:
            added.append(call("items/add", details=item("Note")))

    def rename(turn):
        member = call("family/list")[0]
        change("family/update", member["contact"], {"name": f"Name {turn}"}, id=member["id"])

    def add_or_remove(_turn):
        extra = call("family/list")[RELATIVES:]
        if extra:
            call("family/remove", seen=extra[0])
        else:
            call("family/add", contact={"name": "Extra"})

    def retitle(turn):
        was = call("books/settings")
        change("books/change_settings", was, {**was, "cover": {"title": f"Title {turn}"}})

    def move_together(turn):
        call("items/move_together", ids=[ids[turn % ITEMS]])

    def add_or_delete_chapter(_turn):
        extra = call("items/outline")["chapters"][len(chapter_ids) :]
        if extra:
            call("chapters/delete", seen=extra[0])
        else:
            call("chapters/add", naming={"title": "Extra"})

    titles = ["First"]

    def rename_chapter(turn):
        change("chapters/rename", {"title": titles[-1]}, {"title": f"Part {turn}"}, id=chapter_ids[0])
        titles.append(f"Part {turn}")

    def move_chapter(turn):
        call("chapters/move", id=chapter_ids[turn % 2])

    with_chapters = [move_together, add_or_delete_chapter, rename_chapter, move_chapter]
    return [move, edit, add_or_delete, rename, add_or_remove, retitle] + with_chapters


def count_saves(save):
    saved = 0
    for turn in range(TRIES):
        try:
            save(turn)
            saved += 1
        except Refusal as refusal:
            assert "saving too quickly" in str(refusal), refusal
    return saved


def main():
    with running_server() as log_path:
        keeper = new_keeper("mal", log_path)
        ids, size = fill(keeper)
        started, written = time.monotonic(), 0
        for save in ways_to_save(keeper, ids):
            written += size * count_saves(save)
            taken = time.monotonic() - started
            print(f"after {save.__name__}, {written / 1e6:.0f} MB were saved in {taken:.1f} s")
            assert written < most_growth(taken)


main()
