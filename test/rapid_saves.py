#!/usr/bin/env python3
"""Saves a large book again and again, as someone would who wanted to fill the server's disk.

Each save rewrites the lists of who may read every item, however small the request was.
"""
import json
import time

from built_server import Refusal, join, running_server

ITEMS, RELATIVES, REFERENCES, TRIES = 100, 59, 20, 600

# The store tidies its log at about 100 MB a second, and falls ever further behind above that.
MOST_BYTES_AT_ONCE, MOST_BYTES_A_SECOND = 200e6, 5e6


def note(sharing):
    return {"kind": "note", "title": "Note", "caption": "", "body": "Note", "sharing": sharing}


def fill(keeper):
    """Returns the items' ids, and the size of their lists."""
    keeper.call("books/start", zone="UTC", cover={"title": "Heavy"})
    everyone = [keeper.call("family/add", contact={"name": f"r{i}"}) for i in range(RELATIVES)]
    ids, size = [], 0
    for _ in range(ITEMS):
        sharing = {
            "audience": {"chosen": everyone},
            "surprise": {"kept_from": everyone},
            "refers_to": ids[-REFERENCES:],
        }
        ids.append(keeper.call("items/add", details=note(sharing)))
        size += len(json.dumps(sharing))
    return ids, size


def ways_to_save(keeper, ids):
    """Between them, these use every mutation that changes a book. Each call saves it once."""
    call = keeper.call
    chapter_ids = [call("chapters/add", naming={"title": title}) for title in ["First", "Second"]]

    def change(name, was, now, **arguments):
        call(name, change={"was": was, "now": now}, **arguments)

    def move(turn):
        call("items/move", id=ids[turn % ITEMS])

    def edit(turn):
        was = call("items/one", id=ids[0])["details"]
        unmarked = {**was["sharing"], "refers_to": []}
        sharing = unmarked if was["sharing"]["refers_to"] else {**unmarked, "refers_to": ids[1:2]}
        change("items/update", was, {**was, "sharing": sharing}, id=ids[0])

    added = []

    def add_or_delete(_turn):
        if added:
            call("items/delete", seen=call("items/one", id=added[0]))
            added.clear()
        else:
            added.append(call("items/add", details=note({"audience": "family", "refers_to": []})))

    def rename(turn):
        member = call("family/list")[0]
        change("family/update", member["contact"], {"name": f"Name {turn}"}, id=member["id"])

    def add_or_remove(_turn):
        extra = call("family/list")[RELATIVES:]
        if extra:
            call("family/remove", seen=extra[0])
        else:
            call("family/add", contact={"name": "Extra"})

    def retitle(turn):
        was = call("books/settings")
        change("books/change_settings", was, {**was, "cover": {"title": f"Title {turn}"}})

    def move_together(turn):
        call("items/move_together", ids=[ids[turn % ITEMS]])

    def add_or_delete_chapter(_turn):
        extra = call("items/outline")["chapters"][len(chapter_ids) :]
        if extra:
            call("chapters/delete", seen=extra[0])
        else:
            call("chapters/add", naming={"title": "Extra"})

    titles = ["First"]

    def rename_chapter(turn):
        change("chapters/rename", {"title": titles[-1]}, {"title": f"Part {turn}"}, id=chapter_ids[0])
        titles.append(f"Part {turn}")

    def move_chapter(turn):
        call("chapters/move", id=chapter_ids[turn % 2])

    with_chapters = [move_together, add_or_delete_chapter, rename_chapter, move_chapter]
    return [move, edit, add_or_delete, rename, add_or_remove, retitle] + with_chapters


def count_saves(save):
    saved = 0
    for turn in range(TRIES):
        try:
            save(turn)
            saved += 1
        except Refusal as refusal:
            assert "saving too quickly" in str(refusal), refusal
    return saved


def main():
    with running_server() as log_path:
        keeper = join("mal", log_path)
        ids, size = fill(keeper)
        started, written = time.monotonic(), 0
        for save in ways_to_save(keeper, ids):
            written += size * count_saves(save)
            taken = time.monotonic() - started
            print(f"after {save.__name__}, {written / 1e6:.0f} MB were saved in {taken:.1f} s")
            assert written < MOST_BYTES_AT_ONCE + MOST_BYTES_A_SECOND * taken


main()
