# Notes

## Rules that must always hold
A bullet under a rule gives a detail of how it works today.

Who may do what:
- The **keeper** started the scrapbook. Only she can write in it, order it, arrange its chapters,
  choose its readers and preview their editions.
- A **reader** is a relative whose email address she has entered. They read and bookmark their own
  edition. They never see who else reads the book, or who may read an item.
- **Anyone else** can't read the book, or tell that it exists.

What an edition has:
1. A reader never sees an item that isn't meant for them, or a surprise before its day.
2. An item that refers to a hidden one is hidden too, however long the chain.
3. Nothing else is hidden. Every visible item appears exactly once, whole, in the keeper's order and
   under its own chapter. Her order is the items in no chapter, and then each chapter's in turn.
4. Adding, editing, moving or deleting an item that's hidden both before and after never changes
   anything in a reader's edition, even if the item goes to another chapter.
5. A reader can't tell a hidden item from one that was never written, or a chapter that has nothing
   for them from one that was never made, even by calling the server. Hidden items may add a
   millisecond or two for each book that a reply covers, and no more.
6. Pages are numbered from 1 with no gaps, none is empty, and the index gives the page on which each
   item and each chapter begins.
7. A chapter has no readers of its own, and hides no item. An edition, a preview or her own copy has
   it exactly when it has one of its items, and numbers its own chapters from 1 with no gaps.
8. A preview is exactly what that reader would get.
9. A person's shelf and their title page give the same **"Last written" date**, or both give none. No
   hidden item counts toward it, and it moves no page, chapter number, line of the index or bookmark.
   - It's the latest day on which she added, or changed the kind, title, caption or words of, an item
     that's in their edition now. So deleting or hiding an item can take it back.
   - That day is the one in the book's time zone as she saves, unless the item has a later one already.
   - An item from before these dates were kept has none until she changes one of those four. An
     edition with no dated item has no such line, and nor does the list of put-away books.

What stays private:

10. Bookmarks are their reader's alone. Nobody else sees them, not even the keeper.
11. **Putting a book away** changes nothing that anyone else sees, and no edition. The keeper's
    screens, replies and invitation limits are just as if it were on the shelf.
    - It leaves that reader's shelf on every device, and still opens by its link, with their bookmarks.
    - Their account screen lists it for as long as they may read it, and only they can put it back. It
      stays away when they open it, and when the keeper removes them and enters their address again.
    - An empty shelf says how many books are put away, and links to the account screen.
12. No tab's title or page's address has an item's title, caption or words, a chapter's title, or what
    was typed in a search, since a keeper may share her device. The book's own title may be there.

What the keeper is told:

13. She's **warned** that a dated surprise won't reach a relative whom it's being kept from exactly when
    their preview of that day lacks it. She's warned about nobody else.
    - The warning is in the editor, her list and the chart, and never stops a save. A surprise with no
      day is judged as if she ended just that one today.
    - It says that the surprise isn't for them, or else names the first item in her order that it
      leads to, by any chain, that isn't for them or will still be their surprise.
    - If an edit would stop another item's surprise, "Once you save" names it and the relative.
14. A drag, or a move of ticked items, never shows a chapter to a relative who doesn't see it today
    unless she was asked first, with their name, and agreed. Other moves ask nothing.
15. An item is never saved while a reference is typed but not picked, by any key or button. Spaces
    alone don't count. The editor says so at that field, keeps her work and never guesses which item
    she meant. Enter in that field never saves.
16. If an item's readers, surprise, references or chapter have changed since she typed its **draft**,
    her first Save stops and says so, whether the editor stayed open or the draft came back. The second
    goes through. A draft of an unchanged item is saved at once.
    - A press that's refused for a field, or the second half of a double click, doesn't count as a Save.
    - A draft that was stopped is stopped again each time that it comes back. So is one that was stored
      before its item's readers were kept with it.
    - A draft keeps the references that she has picked, but not words that are only typed in that field.

What one account can cost:

17. Whatever one account saves, or is refused, the data folder and the server's memory each grow by at
    most 200 MB, and then 5 MB a second. A save that would pass that gets "You're saving too quickly".
    One save a second is never refused, even of the longest item in the largest book. That limit isn't
    about reading, which may take the memory that README.md gives.

## Other rules that a user would notice
Relatives:
- Someone keeps at most one book. They may read any number of others', and needn't accept one first.
- A relative can be added with no email address, so that she can preview their edition before they
  can open it. Clearing the address takes the book away from them at once.
- No relative has the keeper's address. No two have names that differ only in case, in spacing or in
  marks that aren't drawn.
- A relative can't be removed while an item names them, since adding them again would show them their
  surprises.
- An invitation is only a link, and lets nobody in by itself. She can send one a day to each address,
  and 60 a day in all. One that can't be mailed when its turn comes, because its address has left the
  book or put it away, is dropped for good.

Items:
- An item is for the whole family, for chosen relatives, or for the keeper alone, as a new one is at
  first. The whole family includes relatives who are added later.
- An item can also be a surprise for some relatives. It's kept from them until a day that she names,
  or else until she ends the surprise. That day begins in the book's time zone, and has to be in the
  future when she sets it, or ticks another relative.
- A new book takes its time zone from her device, or UTC if that one is unknown. She can change it
  under Cover.
- An item can't be deleted while another refers to it, since dropping the mark could uncover a secret.
- Items may refer to each other in a circle. A reader sees the circle only if they may read all of it.
- Items may share a title. Where she marks a reference, those also show their place in the book,
  their caption and who they're for.
- Leading, trailing and doubled spaces don't matter in the search for a reference or a time zone.

Chapters:
- A chapter's title has something that's drawn, and can't look like another's, by the rule for
  relatives' names. A new chapter is empty and goes last, and only an empty one can be deleted.
- An item is in one chapter or in none, as a new one is at first. If the chapter that she chose in the
  editor has been deleted, nothing is saved until she picks another or none.
- Ticked items go to the end of a chapter, or of those in none. All of them move, or none does.
- A move from a screen that's out of date is refused if it would show a chapter to someone whom she
  wasn't asked about, or if the item that it was dropped before has left that chapter.
- Her list says which relatives see each chapter today, and the chart names each item's chapter.
  "Once you save" names each chapter that a relative would gain or lose, through references too.
- A folded chapter stays shut on her list until the page is reloaded. An item that's dropped on it
  goes last in it.

Reading:
- The cover, the dedication and the keeper's name are the same in every edition.
- A chapter's first page has its number and title, and its later pages carry its title in small type.
- A short item is never split. A long one runs on from the end of a line, a sentence or a word. Page
  numbers are the same on every device.
- An item's words and the dedication keep their line breaks. Blank lines part paragraphs, and make
  one gap.
- On a book's pages, each title, caption, name and paragraph runs in the direction of its first letter
  on that page. A story that begins from the right has no large first letter.
- A bookmark is on an item, so it follows that item to another page. It's out of sight while its item
  is hidden, and comes back with it.
- A search counts a chapter's title among the words of each of its items. What's found stays under
  its chapter, and chapters with nothing found are left out.
- A search never changes what's printed. A page of wide lines may run on to a second sheet of paper.

Limits:
- A book has room for 500 items, 40 chapters and 60 relatives. An item has up to 12,000 characters and
  400 lines, and refers to up to 20 others. A title or a caption has up to 80 characters, a dedication
  200 and a name 60.
- An account can have 16 calls open at once, and make 100,000 changes in a day, of which refused ones
  can use up half. A request has up to 320 KB, which is room for any edit that's valid.
