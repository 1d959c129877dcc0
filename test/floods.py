#!/usr/bin/env python3
"""Has one account call a new server as fast as it can, and watches the data folder and the memory.

Each flood lasts for a few seconds, or for as many as the first argument says. `most_growth` in
limits.py says how this differs from rapid_saves.py.
"""
import collections
import contextlib
import http.client
import itertools
import json
import pathlib
import sys
import threading
import time
import uuid

from built_server import URL, book_id_of, item, naming_twice, new_keeper, server_process
from limits import LONGEST_BODY, MOST_RELATIVES, most_growth

SECONDS = float(sys.argv[1]) if sys.argv[1:] else 3
TOO_QUICK = "You're saving too quickly"


def request(name, **arguments):
    return name, json.dumps(arguments, ensure_ascii=False, separators=(",", ":")).encode()


def edits(name, values, **arguments):
    """Changes each value to the next, and the last back to the first."""
    pairs = zip(values, values[1:] + values[:1])
    return [request(name, change={"was": was, "now": now}, **arguments) for was, now in pairs]


# Each of these is given a keeper with an empty book, and returns the requests to send in turn.


def changed_item(keeper):
    notes = [item("🍰" * LONGEST_BODY), item("🍋" * LONGEST_BODY)]
    return edits("items/update", notes, id=keeper.call("items/add", details=notes[0]))


def unchanged_item(keeper):
    notes = [item("🍰" * LONGEST_BODY)]
    return edits("items/update", notes, id=keeper.call("items/add", details=notes[0]))


def escaped_item(keeper):
    """A control character is one byte in the store, and six in a reply."""
    notes = [item("\x01" * LONGEST_BODY)]
    return edits("items/update", notes, id=keeper.call("items/add", details=notes[0]))


def escaped_cover(keeper):
    """The smallest book, with a reply that's larger than it."""
    was = keeper.call("books/settings")
    now = {**was, "cover": {**was["cover"], "title": "\x01" * 80, "dedication": "\x01" * 200}}
    keeper.call("books/change_settings", change={"was": was, "now": now})
    return edits("books/change_settings", [now])


def heavy_book(keeper):
    """Its row is large, since each item names every relative twice."""
    names = [f"{i} ".ljust(60, "🍰") for i in range(MOST_RELATIVES)]
    everyone = [keeper.call("family/add", contact={"name": name}) for name in names]
    details = item("🍰" * LONGEST_BODY, **naming_twice(everyone))
    ids = [keeper.call("items/add", details=details) for _ in range(40)]
    return edits("items/update", [details], id=ids[0]) + [request("items/move", id=id) for id in ids]


def new_items(_keeper):
    return [request("items/add", details=item("🍰" * LONGEST_BODY))]


def bookmarks(keeper):
    place = {"item_id": keeper.call("items/add", details=item("Mark me"))}
    place["book_id"] = book_id_of(keeper)
    return [request("bookmarks/set", **place, is_marked=is_marked) for is_marked in [True, False]]


def long_lists(_keeper):
    """These are refused, but a list takes far more memory than its request, which is up to 2 MB."""
    sizes = [15_000, 79_000, 90_000, 490_000]
    return [request("items/move_together", ids=["a"] * size) for size in sizes]


def everything(keeper):
    kinds = [escaped_item, unchanged_item, escaped_cover, bookmarks, long_lists]
    return [one for prepare in kinds for one in prepare(keeper)]


# A server may hang up on a request that's too large before all of it has been sent.
LIST_REFUSALS = ["ticked twice", "413 ", "no reply"]

# With how many requests at a time, and the refusals that are right besides TOO_QUICK.
FLOODS = [
    (changed_item, 1, []),
    (unchanged_item, 1, []),
    (changed_item, 4, ["has changed"]),
    (unchanged_item, 4, []),
    (escaped_item, 100, []),
    (escaped_cover, 8, []),
    (heavy_book, 4, []),
    (new_items, 4, ["is full"]),
    (bookmarks, 100, []),
    (long_lists, 100, LIST_REFUSALS),
    (everything, 100, LIST_REFUSALS),
]


def usage(process_id, log_path):
    """The data folder's and the memory's, in bytes."""
    on_disk = 0
    for path in pathlib.Path(log_path).with_name("data").rglob("*"):
        with contextlib.suppress(FileNotFoundError):
            on_disk += path.stat().st_size
    status = pathlib.Path(f"/proc/{process_id}/status").read_text()
    return on_disk, int(status.split("VmRSS:")[1].split()[0]) * 1024


def send_until(is_over, keeper, requests, replies):
    connection = http.client.HTTPConnection(URL.removeprefix("http://"), timeout=60)
    headers = {"Content-Type": "application/json", "Origin": URL, "Cookie": keeper.cookie()}
    for name, body in itertools.cycle(requests):
        # A save that was too quick is tried again, since the next may go on from it.
        reply = TOO_QUICK
        while TOO_QUICK in reply:
            if is_over.is_set():
                return
            key = {"Idempotency-Key": str(uuid.uuid4())}
            try:
                connection.request("POST", f"/_calls/{name}", body, headers | key)
                response = connection.getresponse()
                text = response.read()
                reply = "200" if response.status == 200 else f"{response.status} {text.decode()}"
            except (OSError, http.client.HTTPException) as error:
                connection.close()
                reply = f"no reply: {error}"
            replies.append(reply)


def check_flood(prepare, at_a_time, right_refusals):
    with server_process() as (process_id, log_path):
        rose, stranger = new_keeper("rose", log_path), new_keeper("mal", log_path)
        roses_item = rose.call("items/add", details=item("Plums"))
        is_over, replies = threading.Event(), []
        job = (is_over, stranger, prepare(stranger), replies)
        senders = [threading.Thread(target=send_until, args=job) for _ in range(at_a_time)]
        before, started, most = usage(process_id, log_path), time.monotonic(), [0, 0]
        for sender in senders:
            sender.start()
        try:
            while (taken := time.monotonic() - started) < SECONDS:
                now = usage(process_id, log_path)
                most = [max(peak, size - was) for peak, size, was in zip(most, now, before)]
                report = f"the folder grew {most[0] / 1e6:.0f} MB and memory {most[1] / 1e6:.0f} MB"
                allowed = most_growth(time.monotonic() - started)
                assert max(most) <= allowed, f"{prepare.__name__}: {report} in {taken:.1f} s"
                rose.call("items/move", id=roses_item)
                time.sleep(0.05)
        finally:
            is_over.set()
            for sender in senders:
                sender.join()

        print(f"{prepare.__name__}, {at_a_time} at a time: {report}, in {len(replies)} calls")
        expected = [TOO_QUICK] + right_refusals
        wrong = [it for it in replies if it != "200" and not any(words in it for words in expected)]
        assert replies and not wrong, collections.Counter(wrong).most_common(3)


for flood in FLOODS:
    check_flood(*flood)
