"""What the scripts share: starting the built server, joining it, and writing in a book."""
import contextlib
import http.cookiejar
import json
import os
import re
import subprocess
import tempfile
import time
import urllib.error
import urllib.request
import uuid

URL = os.environ["URL"]


class Refusal(Exception):
    pass


class Person:
    def __init__(self):
        self.jar = http.cookiejar.CookieJar()
        self.browser = urllib.request.build_opener(urllib.request.HTTPCookieProcessor(self.jar))

    def cookie(self):
        return "; ".join(f"{cookie.name}={cookie.value}" for cookie in self.jar)

    def call(self, name, /, **arguments):
        return json.loads(self.reply_to(name, **arguments) or "null")

    def reply_to(self, name, /, **arguments):
        return self.send(name, json.dumps(arguments, ensure_ascii=False))

    def send(self, name, body):
        key = str(uuid.uuid4())
        headers = {"Content-Type": "application/json", "Origin": URL, "Idempotency-Key": key}
        request = urllib.request.Request(f"{URL}/_calls/{name}", body.encode(), headers)
        try:
            return self.browser.open(request, timeout=60).read()
        except urllib.error.HTTPError as error:
            raise Refusal(f"{name}: {error.code} {error.read().decode()}") from None


def wait_for(what, attempt):
    deadline = time.monotonic() + 60
    while time.monotonic() < deadline:
        if result := attempt():
            return result
        time.sleep(0.1)
    raise TimeoutError(what)


def is_serving():
    try:
        return urllib.request.urlopen(f"{URL}/healthz", timeout=5).status == 200
    except OSError:
        return False


def join(name, log_path):
    """With SMTP=log, the server prints the code that it would mail."""

    def mailed_code():
        with open(log_path) as log:
            return re.search(rf'"{name}@example\.com": "Your code to join"\n.* (\S+)\n', log.read())

    person = Person()
    details = {"name": name, "email": f"{name}@example.com", "password": "a-long-password"}
    person.call("account/join", **details)
    person.call("account/join", code=wait_for("the code to join", mailed_code)[1], **details)
    return person


def new_keeper(name, log_path):
    """Someone who has joined and started a book."""
    keeper = join(name, log_path)
    keeper.call("books/start", zone="UTC", cover={"title": "Mine"})
    return keeper


def book_id_of(keeper):
    return keeper.call("books/shelf")["own"]["id"]


def item(body, title="Note", kind="note", **sharing):
    """An item's details. It's for the whole family and refers to nothing, unless `sharing` says so."""
    sharing = {"audience": "family", "refers_to": [], **sharing}
    return {"kind": kind, "title": title, "caption": "", "body": body, "sharing": sharing}


def naming_twice(relative_ids):
    """The largest `sharing` for these relatives: it's for each of them, and a surprise for each."""
    return {"audience": {"chosen": relative_ids}, "surprise": {"kept_from": relative_ids}}


@contextlib.contextmanager
def running_server():
    """Yields the path of the server's log."""
    with server_process() as (_, log_path):
        yield log_path


@contextlib.contextmanager
def server_process():
    """Yields the server's process id and the path of its log, which is beside its data folder."""
    with tempfile.TemporaryDirectory() as folder, open(f"{folder}/log", "w") as log:
        program, settings = os.environ["PROGRAM"], {**os.environ, "SMTP": "log"}
        server = subprocess.Popen([program], cwd=folder, env=settings, stdout=log, stderr=log)
        try:
            wait_for("the server", is_serving)
            yield server.pid, log.name
        finally:
            server.terminate()
            server.wait()
