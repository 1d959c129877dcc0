#!/usr/bin/env python3
"""Fills a book to its limits on the built server, and reads it back as a relative."""
import json
import time

from built_server import Refusal, item, join, naming_twice, new_keeper, running_server
from limits import LONGEST_BODY, MOST_CHAPTERS, MOST_ITEMS, MOST_REFERENCES, MOST_RELATIVES


def long_story(number, audience, refers_to):
    # The first is as large as a request can be, at four bytes for each character.
    words = "🍰" if number == 0 else f"This is a sentence of story {number}. "
    body = (words * LONGEST_BODY)[:LONGEST_BODY].strip()
    return item(body, f"Story {number}", "story", audience=audience, refers_to=refers_to)


def fill(keeper):
    """Writes a book whose last 50 items are a chain that leads to a secret. Returns every item."""
    for number in range(MOST_RELATIVES):
        keeper.call("family/add", contact={"name": f"r{number}", "email": f"r{number}@example.com"})

    ids, items = [], []
    for number in range(MOST_ITEMS):
        audience = "keeper_only" if number == MOST_ITEMS - 50 else "family"
        items.append(long_story(number, audience, ids[-MOST_REFERENCES:]))
        ids.append(keeper.call("items/add", details=items[-1]))
    return list(zip(ids, items))


def make_chapters(keeper, ids):
    """Moves every item to one chapter, and then shares them out. Returns each item's chapter title."""
    everyone = [member["id"] for member in keeper.call("family/list")]
    titles = [f"{number} ".ljust(80, "🍰") for number in range(MOST_CHAPTERS)]
    chapter_ids = [keeper.call("chapters/add", naming={"title": title}) for title in titles]
    keeper.call("items/move_together", ids=ids, chapter_id=chapter_ids[-1], agreed=everyone)
    places = {id: at * MOST_CHAPTERS // MOST_ITEMS for at, id in enumerate(ids)}
    for place, chapter_id in enumerate(chapter_ids):
        own = [id for id in ids if places[id] == place]
        keeper.call("items/move_together", ids=own, chapter_id=chapter_id, agreed=everyone)
    return {id: titles[place] for id, place in places.items()}


def check_largest_request(keeper, items):
    """An edit has the item twice, and a caller may escape each character. This puts it back after."""
    everyone = [member["id"] for member in keeper.call("family/list")]
    (id, was), references = items[-1], items[-1][1]["sharing"]["refers_to"]
    sharing = {**naming_twice(everyone), "refers_to": references}
    largest = {**was, "title": "🍰" * 80, "caption": "🍰" * 80, "body": "🍰" * LONGEST_BODY, "sharing": sharing}
    for before, after in [(was, largest), (largest, largest), (largest, was)]:
        keeper.send("items/update", json.dumps({"id": id, "change": {"was": before, "now": after}}))


def check_is_full(keeper):
    try:
        keeper.call("items/add", details=long_story(1, "family", []))
    except Refusal as refusal:
        assert "Your scrapbook is full" in str(refusal)
    else:
        raise AssertionError("a full book took another item")


def check_edition(reader, expected, chapter_titles):
    book_id = reader.call("books/shelf")["shared"][0]["id"]
    started = time.monotonic()
    edition = reader.call("editions/open", book_id=book_id)
    contents = edition["contents"]
    print(f"{len(contents['pages'])} pages came in {time.monotonic() - started:.2f} s")
    assert reader.call("editions/last_written", book_id=book_id) == edition["last_written"]

    first_pages, texts = [], {}
    for number, page in enumerate(contents["pages"], 1):
        for block in page["blocks"]:
            if block["part"] == "heading":
                first_pages.append((block["item_id"], number))
                texts[block["item_id"]] = ""
            else:
                texts[block["item_id"]] += block["part"].get("passage", "")

    assert [(entry["id"], entry["page"]) for entry in contents["index"]] == first_pages
    assert list(texts.items()) == [(id, details["body"]) for id, details in expected]

    chapters = {}
    for entry in contents["index"]:
        if title := chapter_titles.get(entry["id"]):
            chapters.setdefault(title, {"number": len(chapters) + 1, "title": title, "page": entry["page"]})
        assert entry.get("chapter") == chapters.get(title)
    assert [page["opens"] for page in contents["pages"] if "opens" in page] == list(chapters.values())


def main():
    with running_server() as log_path:
        keeper = new_keeper("rose", log_path)
        items = fill(keeper)
        check_is_full(keeper)
        check_largest_request(keeper, items)
        reader, expected = join("r7", log_path), items[: MOST_ITEMS - 50]
        check_edition(reader, expected, {})
        check_edition(reader, expected, make_chapters(keeper, [id for id, _ in items]))


main()
