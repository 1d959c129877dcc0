"""The limits that NOTES.md promises. They're written out, and not taken from the server's code, so
that a slip there is noticed."""

MOST_ITEMS, MOST_RELATIVES, MOST_CHAPTERS = 500, 60, 40
MOST_REFERENCES, LONGEST_BODY = 20, 12_000


def most_growth(seconds):
    """The bytes by which one account's saves may grow the data folder, or the memory, in that time.

    Two scripts hold the server to this. floods.py measures the folder and the memory, for the few
    kinds of call that fill them fastest. rapid_saves.py measures neither, but tries every mutation
    that saves a book, so it finds one that isn't counted.
    """
    # The store tidies its log at about 100 MB a second, and falls ever further behind above that.
    return 200e6 + 5e6 * seconds
