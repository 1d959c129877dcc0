# Reviews

## January 9, 2027, of a738614

Tried on the built server, mostly through Chromium:
- A random book with circles, surprises, chapters and odd text, through 120 edits and three `kill -9`s. Tom's
  previews and drawn pages, with their index and "See…" lines, matched a separate model.
- Books at their limits, up to 10,500 pages, where no screen took two seconds. A shelf of 137 books.
- Nine kinds of edit on two devices at once, each with the editor open and with a draft that came back. An item
  deleted while she typed. Lost replies and an outage, in a scene. A stranger.
- A shared device (Back after signing out, autofill, searches), printing on Letter and A4, a phone's width, a drag,
  and odd addresses, names, dates and page numbers.

The server never gave anyone an item that the saved book hides from them.

### Bugs, worst first

**1. A reference that she types but doesn't pick is dropped without a word, and the item reaches the person whom
the surprise is kept from.**
- Input: "Tom's fiftieth" is a surprise for Tom. Rose writes "Where to park" for the whole family. Under "Does it
  refer to other items?" she types `Tom's fiftieth`, clicks elsewhere or presses Tab, and presses "Add to my book".
- Right: Tom doesn't get it. Either the reference is marked, or the save stops to say that it isn't. The field
  still shows the whole title, like any other that's filled in, just above "Anyone who can't read those won't see
  this either." SPEC.md hides an item that refers to a hidden one.
- Seen: it's saved with no reference, and is in Tom's edition at once. The only sign was that "Once you save"
  still had "Can read it" beside Tom.
- A second way: she types `Tom 50` in that field, which says "No matches", and presses Enter, the key that picks a
  match. The item is saved there and then, with no reference, and Tom has it.

**2. Hidden items' time adds up over a shelf, in the reply to "Put away".**
- Input: Tom's shelf has 8 empty books, and he presses "Put away". Each keeper then adds 500 items that are hidden
  from him, each referring to the 20 before it, with the first hers alone. The page's request is sent 200 times
  before that, and 200 times after.
- Right: at most "a millisecond or two" more (NOTES.md, rule 5). README.md says that "the times don't add up in one".
- Seen: the median went from 2.2 ms to 7 ms, and the best from 1.4 ms to 5.4 ms. That one request asks for all 8
  dates too. Few families would ever notice.

**3. A dedication loses its line breaks.**
- Input: under Cover, in the box of several lines, she types `For Tom`, `For Maya`, a blank line, `With love` and
  `Rose`, each on its own line.
- Right: the title page has those lines, as an item's words do.
- Seen: they're saved, but the title page runs them together, as "For Tom For Maya With love Rose".

### For the owner to decide
- **Should a draft that comes back say that its item's readers have changed?** She types a secret into an item
  that's hers alone, and leaves it unsaved. On another device she opens the item, with its old words, to the family.
  When she returns, the secret is back in the editor with "The whole family" chosen, and her first Save shares it.
  Had the editor stayed open, that Save would have stopped. The same goes for a change of chapter.
- **Should deleting an item erase its draft?** If she had typed in it first, those words stay on the device, where
  the browser's tools show them even after she signs out. Only the deleted item's own address offers to discard them.
- **Should a move ask if it will show a chapter later?** By rule 14 it doesn't. Tom's waiting surprise moved into
  "Private" with nobody agreed to, and his preview of its day had that title.
- **Should a change of time zone warn that it opens a surprise?** On the eve of its day, a change from
  Pacific/Pago_Pago to UTC gave it to Tom at once.
- **Should a surprise bring a new date as it opens?** That's NOTES.md's open question. Tom's preview of March 20
  had the surprise, and was still last written on January 9.

### A claim that says too little
With `Details.slot` in src/items.stet changed to drop the day, so that no item is ever dated, `stet prove` still
passes. The claims about an add's and an edit's day use that same helper.
