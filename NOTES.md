# Notes

## Rules that must always hold
Who may do what:
- The **keeper** started the scrapbook. Only she can write in it, order it, arrange its chapters,
  choose its readers and preview their editions.
- A **reader** is a relative whose email address she has entered. They read and bookmark their own
  edition. They never see who else reads the book, or who may read an item.
- **Anyone else** can't read the book, or tell that it exists.

What an edition has:
1. A reader never sees an item that isn't meant for them, or a surprise before its day.
2. An item that refers to a hidden one is hidden too, however long the chain.
3. Nothing else is hidden. Every visible item appears exactly once, whole, in the keeper's order and
   under its own chapter. Her order is the items in no chapter, and then each chapter's in turn.
4. Adding, editing, moving or deleting a hidden item never changes a reader's edition, including its
   page numbers, its chapter numbers, its index, its counts and its "Last written" date. Nor does
   moving it to another chapter.
   An item counts as hidden when it's hidden both before and after the edit, so one that the keeper
   opens to a reader does appear.
5. A reader can't tell a hidden item from one that was never written, even by calling the server.
   Hidden items may add a millisecond or two for each book that a reply covers, and no more. So that
   can add up over a shelf, as it does after "Put away".
6. Pages are numbered from 1 with no gaps, none is empty, and the index gives the page on which each
   item and each chapter begins.
7. A preview is exactly what that reader would get.
8. Bookmarks are their reader's alone. Nobody else sees them, not even the keeper.

Beyond the editions:

9. Putting a book away changes nothing that anyone else sees, and no edition. The keeper's screens,
   replies and invitation limits are just as if it were on the shelf.
10. The browser's history shows nothing that's written in an item, since a keeper may share her
    device. No tab's title or page's address has an item's title, caption or words, a chapter's title,
    or what was typed in a search. The book's own title may be there.
11. The keeper is warned that a dated surprise won't reach a relative whom it's being kept from exactly
    when their preview of that day lacks it.

Chapters, whose titles may be secrets:

12. A chapter has no readers of its own, and hides no item. An edition, a preview or her own copy has
    it exactly when it has one of its items, and numbers its own chapters from 1 with no gaps.
13. A reader can't tell a chapter that has nothing for them from one that was never made, even by
    calling the server.
14. A drag, or a move of ticked items, never shows a chapter to a relative who doesn't see it today
    unless she was asked first, with their name, and agreed. Other moves ask nothing, even one that
    will show a chapter on a later day, when a surprise opens.

The "Last written" date:

15. A person's shelf and their title page give the same date, or both give none.
16. The date moves nothing in the book: no page, chapter number, line of the index or bookmark.

Saving:

17. An item is never saved while a reference is typed but not picked, by any key or button. Spaces
    alone don't count. The editor says so at that field, keeps her work and never guesses which item
    she meant. Enter in that field never saves.
18. Whatever one account saves, or is refused, the data folder and the server's memory each grow by at
    most 200 MB, and then 5 MB a second. A save that would pass that gets "You're saving too quickly".
    One save a second is never refused, even of the longest item in the largest book. That limit isn't
    about reading, which may take the memory that README.md gives.
19. If an item's readers, surprise, references or chapter have changed since she typed its draft, her
    first Save stops and says so, whether the editor stayed open or the draft came back. The second
    goes through. A draft of an unchanged item is saved at once.

## Other rules that a user would notice
- Anyone may join and keep one book, and read any number of others'. There's no admin.
- A reader needn't accept a book, but can put it away. It then leaves their shelf on every device, and
  their account screen lists it, to put back, for as long as they may read it. It still opens by its
  link, with their bookmarks. Only they can put it back: it stays away when they open it, and when the
  keeper removes them and enters their address again.
- An empty shelf says so if its owner has books put away, and how many, and links to their account.
- Nobody can put away their own book. One that they can't read is refused, to put away or back, just
  as one that doesn't exist.
- "Last written" is under each book on a shelf and on its title page, but not in the list of put-away
  books. It's the latest day on which she added, or changed the kind, title, caption or words of, an
  item that's in that person's edition now. By rules 4 and 5 a hidden item doesn't count, so two
  people may get different dates. Deleting or hiding an item can take the date back.
- An item that's opened to someone keeps the day on which it was written, so they can have something
  new to read with no new date.
- An item's day is the one in the book's time zone as she saves. If a change of zone makes today earlier
  than an item's day, writing in it again keeps the later one.
- An item from before these dates were kept has none until she changes one of those four. An edition
  with no dated item has no such line.
- An item is for the whole family, for chosen relatives, or for the keeper alone. The whole family
  includes relatives who are added later.
- An item can also be a surprise for some relatives. It's kept from them until a day that she names,
  or else until she ends the surprise. That day begins in the book's time zone, and has to be in the
  future when she sets it, or ticks another relative.
- The editor, her list and the chart warn her of each relative whom a waiting surprise won't reach on
  its day, if the book stays as it is. One with no day is judged as if she ended just that one today.
  A warning never stops a save. She's only warned about the relatives whom the surprise is kept from.
- That warning says that the surprise isn't for them, or else names the first item in her order that
  it leads to, by any chain, that isn't for them or will still be their surprise.
- If an edit would stop another item's surprise from reaching someone, "Once you save" names that
  surprise and that relative.
- A book has room for 40 chapters. A title has up to 80 characters, has something that's drawn, and
  can't look like another chapter's, by the rule for relatives' names. A new chapter is empty and goes
  last, one that's moved takes its items along, and only an empty one can be deleted.
- An item is in one chapter or in none. The editor saves that choice with the words, and a new item
  starts in none. A new item, or one whose chapter she changes there, goes last in its chapter. Any
  other keeps its place.
- If the chapter that she chose in the editor has been deleted, nothing is saved until she picks
  another or none. If the item changes chapter elsewhere while she's typing, her first Save stops to
  show her that, as for any other change, since it may alter who gets a title.
- Ticked items go to the end of a chapter, or of those in none, in her order and not that of the
  ticks. All of them move, or none does.
- A move from a screen that's out of date is refused if it would show a chapter to someone whom she
  wasn't asked about, or if the item that it was dropped before has left that chapter.
- Her list says which relatives see each chapter today, and the chart names each item's chapter.
  "Once you save" names each chapter that a relative would gain or lose, through references too.
- A folded chapter stays shut on her list until the page is reloaded. An item that's dropped on it
  goes last in it.
- A chapter begins a new page, with its number and title above the start of its first item. Its later
  pages carry its title in small type. The index groups items under their chapters.
- A search counts a chapter's title among the words of each of its items. What's found stays under
  its chapter, and chapters with nothing found are left out.
- An item can't be deleted while another refers to it, since dropping the mark could uncover a secret.
- Items may refer to each other in a circle. A reader sees the circle only if they may read all of it.
- A relative can be added with no email address, so that she can preview their edition before they
  can open it. Clearing the address takes the book away from them at once.
- No two relatives share an address, and none has the keeper's. Nor can their names differ only in
  case, in spacing or in marks that aren't drawn.
- Items may share a title. Where she marks a reference, those also show their place in the book,
  their caption and who they're for.
- Leading, trailing and doubled spaces don't matter in the search for a reference or a time zone.
- A relative can't be removed while an item names them. Otherwise, adding them again would show them
  their surprises. She's told to untick them first, or to clear their address. Unticking them from a
  surprise gives it to them until they're removed.
- A bookmark is on an item, so it follows that item to another page. It's out of sight while its item
  is hidden, and comes back with it.
- An invitation is only a link, and lets nobody in by itself. She can send one a day to each address,
  and 60 a day in all. One that's still waiting to be sent is dropped if, when its turn comes, its
  address has left the book or has put it away. Putting it back doesn't bring the dropped ones. She
  isn't told if the mail relay refuses one.
- A new item is the keeper's alone until she chooses its readers. What she hasn't saved yet stays on
  her device, through a sign-out too, and is only offered to her own account. Deleting an item doesn't
  erase its draft.
- A draft that was stopped for a change is stopped again each time that it comes back. So is one that
  was stored before its item's readers were kept with it, since nothing says what they were. A press
  that's refused for a field, or the second half of a double click, doesn't count as a Save.
- A draft keeps the references that she has picked, but not words that are only typed in that field.
- A new book takes its time zone from her device, or UTC if that one is unknown. She can change it
  under Cover, with no warning if that opens a surprise.
- A preview that can't load another day keeps the pages that it had, with a notice that it's out of date.
- A book has room for 500 items and 60 relatives. An item has up to 12,000 characters and 400 lines,
  and refers to up to 20 others. A title or a caption has up to 80 characters, a dedication 200 and
  a name 60.
- A keeper is asked to wait a moment if she saves a large book dozens of times in a few seconds, or a
  long item hundreds of times.
- An account can have 16 calls open at once, and make 100,000 changes in a day, of which refused ones
  can use up half. A request has up to 320 KB, which is room for any edit that's valid.
- A short item is never split. A long one runs on from the end of a line, a sentence or a word, so a
  page may end within a short sentence. Page numbers are the same on every device.
- On a book's pages, each title, caption, name and paragraph runs in the direction of its first letter
  on that page. Blank lines part paragraphs, so lines with none between them run the same way. A story
  that begins from the right has no large first letter.
- A search never changes what's printed. A page of wide lines may run on to a second sheet of paper.
- An item's words and the dedication keep their line breaks, and blank lines make one gap. Indents,
  tabs and doubled spaces aren't drawn.
- The cover, the dedication and the keeper's name are the same in every edition.
