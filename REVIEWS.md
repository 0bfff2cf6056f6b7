# Reviews

## 2027-01-09, of c6d46bb
Two small bugs, both about stray spaces in names. I found no wrong gain or connection, no leak and
no lost data.

### What I tried
I used the built server, by its calls and in Chromium.
- A stranger, a repeated call, a withdrawal racing a confirmation, a kill and restart, repeated
  invitations, and a coordinator who's demoted and then disabled with a sheet open.
- Answering, assigning, confirming, correcting and removing while someone else changes the same thing.
- Sheets for another volunteer's owners and for 300 owners, the latest of 300 quick notes, and
  printing, both in dark mode and with an entry longer than a page.
- Previews at five window sizes, odd plans in the address, odd names and dates, a county of 550
  places, and the search for groups on both sides of its limit.

### Bugs
**1. A name that was saved with a doubled space can't be found by typing it as it's shown.**
- Input: add the owner `Old  Mill`, with two spaces, and their site `Old  Mill roof`. The screens
  show "Old Mill" and "Old Mill roof". Type `Old Mill roof` in a new test's From, or `Old Mill` in a
  new site's Owner or in "Try a yes from".
- Right answer: it's offered. NOTES.md says that a picker lists a name that's typed in full first,
  and that spacing doesn't make a different name. The search on the Owners screen does find it.
- What happened: none of the three offers it, and saving the test says "Choose a place that's in the
  book." Adding the owner `Old Mill` is then refused as "already in the book". Typing just `Old`
  finds them.

**2. A name that was saved with a space in front is put before all the others.**
- Input: in the book of src/valley.tests, add the owner ` Zion Church`, with a space in front, and a
  site of theirs that worked to headquarters and to School. They and Abbey would each connect one
  shelter. Open the Network screen, and a sheet for Abbey, Bank and Zion Church.
- Right answer: Abbey ranks first, and the sheet has Abbey, Bank, Zion Church. NOTES.md puts ties and
  a sheet's entries in order of name, and no screen shows the space.
- What happened: "Who to ask next" has Zion Church above Abbey. The sheet has Zion Church, Abbey,
  Bank, and the Owners screen starts with Zion Church too.

### For the owner to decide
These look deliberate, or no rule covers them, but each could hurt someone.
- **Removing a confirmed site isn't logged.** With Spire confirmed and then removed, School was cut
  off, while the newest entry was still Spire's confirmation, which had connected it. The question
  before the removal only says that its tests go too.
- **`St Anne's` and `St Anne’s` can both be added,** as owners or as places. A phone may type the
  second apostrophe by itself, so one building's tests could be split between two entries.
- **A volunteer can pass for another.** Ann renamed herself `Bo` followed by U+2800, a blank braille
  cell, and her tests then read "by Bo". A shelter's whole name can be that blank too.
- **The limit on groups can be reached in a fairly small book.** Put three rows of 58 open owners
  between headquarters and a shelter, with a confirmed host after each row. That's 349 links, and
  the screens' data says that there are too many groups. With rows of 57, it has them in 0.6 s.
- **A removed owner's contact details were still readable in the data folder** straight afterward,
  as README.md warns.
- **A plan's address has a limit,** though NOTES.md gives plans none. A sheet's opened with 900
  owners, and got error 414 with 950.
- **A volunteer's sheet has no phone number or note for an owner who isn't theirs.** That's the open
  question in NOTES.md. Keeping them confidential fits all seven of the ticket's cases.
