# Reviews

## January 9, 2027, of a738614

Tried on the built server, mostly through Chromium:
- A random book with circles, surprises, chapters and odd text, through 120 edits and three `kill -9`s. Tom's
  previews and drawn pages, with their index and "See…" lines, matched a separate model.
- Books at their limits, up to 10,500 pages, where no screen took two seconds. A shelf of 137 books.
- Nine kinds of edit on two devices at once, each with the editor open and with a draft that came back. An item
  deleted while she typed. Lost replies and an outage, in a scene. A stranger.
- A shared device (Back after signing out, autofill, searches), printing on Letter and A4, a phone's width, a drag,
  and odd addresses, names, dates and page numbers.

The server never gave anyone an item that the saved book hides from them.

### Bugs, worst first

**1. A reference that she types but doesn't pick is dropped without a word, and the item reaches the person whom
the surprise is kept from.**
- Input: "Tom's fiftieth" is a surprise for Tom. Rose writes "Where to park" for the whole family. Under "Does it
  refer to other items?" she types `Tom's fiftieth`, clicks elsewhere or presses Tab, and presses "Add to my book".
- Right: Tom doesn't get it. Either the reference is marked, or the save stops to say that it isn't. The field
  still shows the whole title, like any other that's filled in, just above "Anyone who can't read those won't see
  this either." SPEC.md hides an item that refers to a hidden one.
- Seen: it's saved with no reference, and is in Tom's edition at once. The only sign was that "Once you save"
  still had "Can read it" beside Tom.
- A second way: she types `Tom 50` in that field, which says "No matches", and presses Enter, the key that picks a
  match. The item is saved there and then, with no reference, and Tom has it.

**2. Hidden items' time adds up over a shelf, in the reply to "Put away".**
- Input: Tom's shelf has 8 empty books, and he presses "Put away". Each keeper then adds 500 items that are hidden
  from him, each referring to the 20 before it, with the first hers alone. The page's request is sent 200 times
  before that, and 200 times after.
- Right: at most "a millisecond or two" more (NOTES.md, rule 5). README.md says that "the times don't add up in one".
- Seen: the median went from 2.2 ms to 7 ms, and the best from 1.4 ms to 5.4 ms. That one request asks for all 8
  dates too. Few families would ever notice.

**3. A dedication loses its line breaks.**
- Input: under Cover, in the box of several lines, she types `For Tom`, `For Maya`, a blank line, `With love` and
  `Rose`, each on its own line.
- Right: the title page has those lines, as an item's words do.
- Seen: they're saved, but the title page runs them together, as "For Tom For Maya With love Rose".

### For the owner to decide
- **Should a draft that comes back say that its item's readers have changed?** She types a secret into an item
  that's hers alone, and leaves it unsaved. On another device she opens the item, with its old words, to the family.
  When she returns, the secret is back in the editor with "The whole family" chosen, and her first Save shares it.
  Had the editor stayed open, that Save would have stopped. The same goes for a change of chapter.
- **Should deleting an item erase its draft?** If she had typed in it first, those words stay on the device, where
  the browser's tools show them even after she signs out. Only the deleted item's own address offers to discard them.
- **Should a move ask if it will show a chapter later?** By rule 14 it doesn't. Tom's waiting surprise moved into
  "Private" with nobody agreed to, and his preview of its day had that title.
- **Should a change of time zone warn that it opens a surprise?** On the eve of its day, a change from
  Pacific/Pago_Pago to UTC gave it to Tom at once.
- **Should a surprise bring a new date as it opens?** That's NOTES.md's open question. Tom's preview of March 20
  had the surprise, and was still last written on January 9.

### A claim that says too little
With `Details.slot` in src/items.stet changed to drop the day, so that no item is ever dated, `stet prove` still
passes. The claims about an add's and an edit's day use that same helper.

## January 9, 2027, second review, of 3e297a5

The code is the same as for the review above, so its bugs are still there. This one tried what that didn't, on the
built server and mostly through Chromium:
- Joining with a used address, a wrong code and odd addresses. A password reset, and a session that ends under an
  open editor or dialog. Mail through a relay that refuses some addresses and puts off others.
- Data from 5c7325a, upgraded through 0cc05a5 to this build, with an editor open for the last step. A data file
  that's cut short. A flood of saves.
- A relative edited on two devices, new items in two tabs, nine tabs at once, typing during a slow save, half-typed
  dates, a preview with no network, and a drag by touch whose question goes out of date.
- Dialogue, other scripts and markup in an item, and searches with accents and curly quotes. Tom's page as the
  server draws it, with its headers, before and after hidden saves.

Nothing was lost, and the server never gave anyone an item that the saved book hides from them. Backups weren't
tried, since `stet deploy docker` needs a tool that wasn't installed.

### Bugs, worst first

**1. One account can flood the server's disk and memory, by saving one long item in a small book.**
- Input: a stranger joins, starts a book, and adds one item whose words are 12,000 of `🍰`. One request at a time,
  each with a new Idempotency-Key, they call `items/update` to change those to 12,000 of `🍋`, and back again.
- Right: they're soon told "You're saving too quickly". README.md says that "one keeper can't flood the disk", and
  that "One account's book and saves are limited". test/rapid_saves.py allows 200 MB, and then 5 MB a second.
- Seen: none of 77,698 saves in four minutes was refused. The data folder went from 2 MB to 5.8 GB, and the server's
  memory from 29 MB to 3.7 GB. Neither shrank when the item was deleted, or after a restart. With four requests at a
  time, the folder had 2.8 GB in 40 seconds.
- With STET_MEMORY=512M, memory stopped at 260 MB, but the folder still reached 1.3 GB within a minute. Other
  people's saves kept working in every run. No run went on until the disk was full.

**2. A title with a space after it finds nothing, where she marks a reference.**
- Input: under "Does it refer to other items?" she types `Tom's fiftieth` and a space, as a phone's keyboard adds
  after a suggested word. `Diary` with a space before or after it does the same.
- Right: the item is offered, as it is without the space.
- Seen: "No matches". Enter then saves the item with no reference, and Tom gets it. That last step is bug 1 of the
  review above, but here she has typed the right title and pressed the right key.

**3. A story in Hebrew or Arabic has its first letter at the wrong end of the line.**
- Input: a story whose words are `סבתא אפתה עוגה.` or `ذهبت جدتي إلى السوق في الصباح.`
- Right: it reads as she wrote it, from the right, with its first word whole.
- Seen: the large first letter is cut from its word and drawn at the far left, after the line's last word. The
  full stop is at the far right, where the sentence begins.

**4. A page can end in the middle of a short sentence.**
- Input: a story of one paragraph, with `“Who left the gate open this time?” “It was not me, Mother, it was Tom!” `
  40 times.
- Right: each page ends with a sentence. NOTES.md only allows a break after a word "if the sentence has over 200
  characters", and these have under 40.
- Seen: one page ends with `“Who left`, and the next with `“It was not me,`. Sentences that end in `.’`, in the
  Hindi `।` or in the Chinese `？` are cut too. No words are lost.

### For the owner to decide
- **Should removing a relative tell her to untick them from their surprises?** She tries to remove Tom, and is told
  "Untick them there first, or just clear their email". She ends his surprise to do so, and he has it at once, until
  she goes back and removes him. "Once you save" does say "Can read it". Clearing his address first would be safe.
- **Should a preview keep another day's pages while it can't load?** With no network, she changes Tom's preview from
  March 20 to March 19. It's headed "What Tom will see on Mar 19, 2027", and still has the surprise of the 20th. A
  notice says that the page "couldn't be brought up to date", and it's right again once the network is back.
- **Should she hear that an invitation was refused?** The relay turned down a mistyped address for good. Her call
  had succeeded, for which the page says that it's "on its way", and only the server's log has the refusal.
- **Should an item keep its indents?** A recipe's ingredients, indented under "Dough" and "Top" and lined up with
  tabs, are all drawn flush left with single spaces.

## Since those reviews

The owner's ticket of January 9 dealt with every bug and question above. The time that adds up over a shelf, and a
page that ends within a short sentence, are now allowed. The other bugs are fixed, and a draft that comes back says
that its item has changed. The rest stays as it was, and NOTES.md has those rules.
