# Notes

## Open questions
- **Is she also to be warned of a relative whom a surprise isn't kept from?** It's taken that she isn't.
  If a surprise for Tom is for the whole family, and leads to something that Walter can't read, her
  screens already say that it's hidden from Walter. They don't say whether it still will be on its day.

## Rules that must always hold
Who may do what:
- The **keeper** started the scrapbook. Only she can write in it, order it, choose its readers and
  preview their editions.
- A **reader** is a relative whose email address she has entered. They read and bookmark their own
  edition. They never see who else reads the book, or who may read an item.
- **Anyone else** can't read the book, or tell that it exists.

What an edition has:
1. A reader never sees an item that isn't meant for them, or a surprise before its day.
2. An item that refers to a hidden one is hidden too, however long the chain.
3. Nothing else is hidden. Every visible item appears exactly once, whole, in the keeper's order.
4. Adding, editing, moving or deleting a hidden item never changes a reader's edition, including its
   page numbers, its index and its counts. An item counts as hidden when it's hidden both before and
   after the edit, so one that the keeper opens to a reader does appear.
5. A reader can't tell a hidden item from one that was never written, even by calling the server.
   Hidden items may add a millisecond or two to a reply, and no more.
6. Pages are numbered from 1 with no gaps, none is empty, and the index gives the page on which each
   item begins.
7. A preview is exactly what that reader would get.
8. Bookmarks are their reader's alone. Nobody else sees them, not even the keeper.

Beyond the editions:

9. Putting a book away changes nothing that anyone else sees, and no edition. The keeper's screens,
   replies and invitation limits are just as if it were on the shelf.
10. The browser's history shows nothing that's written in an item, since a keeper may share her
    device. No tab's title or page's address has an item's title, caption or words, or what was typed
    in a search. The book's own title may be there.
11. The keeper is warned that a dated surprise won't reach a relative whom it's being kept from exactly
    when their preview of that day lacks it.

## Other rules that a user would notice
- Anyone may join and keep one book, and read any number of others'. There's no admin.
- A reader needn't accept a book, but can put it away. It then leaves their shelf on every device, and
  their account screen lists it, to put back, for as long as they may read it. It still opens by its
  link, with their bookmarks. Only they can put it back: it stays away when they open it, and when the
  keeper removes them and enters their address again.
- Nobody can put away their own book. One that they can't read is refused, to put away or back, just
  as one that doesn't exist.
- An item is for the whole family, for chosen relatives, or for the keeper alone. The whole family
  includes relatives who are added later.
- An item can also be a surprise for some relatives. It's kept from them until a day that she names,
  or else until she ends the surprise. That day begins in the book's time zone, and has to be in the
  future when she sets it, or ticks another relative.
- The editor, her list and the chart warn her of each relative whom a waiting surprise won't reach on
  its day, if the book stays as it is. One with no day is judged as if she ended just that one today.
  A warning never stops a save.
- That warning says that the surprise isn't for them, or else names the first item in her order that
  it leads to, by any chain, that isn't for them or will still be their surprise.
- If an edit would stop another item's surprise from reaching someone, "Once you save" names that
  surprise and that relative.
- An item can't be deleted while another refers to it, since dropping the mark could uncover a secret.
- Items may refer to each other in a circle. A reader sees the circle only if they may read all of it.
- A relative can be added with no email address, so that she can preview their edition before they
  can open it. Clearing the address takes the book away from them at once.
- No two relatives share an address, and none has the keeper's. Nor can their names differ only in
  case, in spacing or in marks that aren't drawn.
- Items may share a title. Where she marks a reference, those also show their place in the book,
  their caption and who they're for.
- A relative can't be removed while an item names them. Otherwise, adding them again would show them
  their surprises.
- A bookmark is on an item, so it follows that item to another page. It's out of sight while its item
  is hidden, and comes back with it.
- An invitation is only a link, and lets nobody in by itself. She can send one a day to each address,
  and 60 a day in all. One that's still waiting to be sent is dropped if, when its turn comes, its
  address has left the book or has put it away. Putting it back doesn't bring the dropped ones.
- A new item is the keeper's alone until she chooses its readers. What she hasn't saved yet stays on
  her device, through a sign-out too, and is only offered to her own account.
- A new book takes its time zone from her device, or UTC if that one is unknown. She can change it
  under Cover.
- A book has room for 500 items and 60 relatives. An item has up to 12,000 characters and 400 lines,
  and refers to up to 20 others. A title or a caption has up to 80 characters, a dedication 200 and
  a name 60.
- A keeper who saves a large book dozens of times in a few seconds is asked to wait a moment. One
  save a second is never refused, even in the largest book.
- A short item is never split. A long one runs on from the end of a line or a sentence, or of a word
  if the sentence has over 200 characters. Page numbers are the same on every device.
- A search never changes what's printed. A page of wide lines may run on to a second sheet of paper.
- The cover, the dedication and the keeper's name are the same in every edition.
