# Reviews

## 2027-01-09, of c6d46bb
Two small bugs, both about stray spaces in names. I found no wrong gain or connection, no leak and
no lost data.

### What I tried
I used the built server, by its calls and in Chromium.
- A stranger, a repeated call, a withdrawal racing a confirmation, a kill and restart, repeated
  invitations, and a coordinator who's demoted and then disabled with a sheet open.
- Answering, assigning, confirming, correcting and removing while someone else changes the same thing.
- Sheets for another volunteer's owners and for 300 owners, the latest of 300 quick notes, and
  printing, both in dark mode and with an entry longer than a page.
- Previews at five window sizes, odd plans in the address, odd names and dates, a county of 550
  places, and the search for groups on both sides of its limit.

### Bugs
**1. A name that was saved with a doubled space can't be found by typing it as it's shown.**
- Input: add the owner `Old  Mill`, with two spaces, and their site `Old  Mill roof`. The screens
  show "Old Mill" and "Old Mill roof". Type `Old Mill roof` in a new test's From, or `Old Mill` in a
  new site's Owner or in "Try a yes from".
- Right answer: it's offered. NOTES.md says that a picker lists a name that's typed in full first,
  and that spacing doesn't make a different name. The search on the Owners screen does find it.
- What happened: none of the three offers it, and saving the test says "Choose a place that's in the
  book." Adding the owner `Old Mill` is then refused as "already in the book". Typing just `Old`
  finds them.

**2. A name that was saved with a space in front is put before all the others.**
- Input: in the book of src/valley.tests, add the owner ` Zion Church`, with a space in front, and a
  site of theirs that worked to headquarters and to School. They and Abbey would each connect one
  shelter. Open the Network screen, and a sheet for Abbey, Bank and Zion Church.
- Right answer: Abbey ranks first, and the sheet has Abbey, Bank, Zion Church. NOTES.md puts ties and
  a sheet's entries in order of name, and no screen shows the space.
- What happened: "Who to ask next" has Zion Church above Abbey. The sheet has Zion Church, Abbey,
  Bank, and the Owners screen starts with Zion Church too.

### For the owner to decide
These look deliberate, or no rule covers them, but each could hurt someone.
- **Removing a confirmed site isn't logged.** With Spire confirmed and then removed, School was cut
  off, while the newest entry was still Spire's confirmation, which had connected it. The question
  before the removal only says that its tests go too.
- **`St Anne's` and `St Anne’s` can both be added,** as owners or as places. A phone may type the
  second apostrophe by itself, so one building's tests could be split between two entries.
- **A volunteer can pass for another.** Ann renamed herself `Bo` followed by U+2800, a blank braille
  cell, and her tests then read "by Bo". A shelter's whole name can be that blank too.
- **The limit on groups can be reached in a fairly small book.** Put three rows of 58 open owners
  between headquarters and a shelter, with a confirmed host after each row. That's 349 links, and
  the screens' data says that there are too many groups. With rows of 57, it has them in 0.6 s.
- **A removed owner's contact details were still readable in the data folder** straight afterward,
  as README.md warns.
- **A plan's address has a limit,** though NOTES.md gives plans none. A sheet's opened with 900
  owners, and got error 414 with 950.
- **A volunteer's sheet has no phone number or note for an owner who isn't theirs.** That's the open
  question in NOTES.md. Keeping them confidential fits all seven of the ticket's cases.

## 2027-01-09, of 81e038d
A second review of the same code, which looked where the first didn't. Two more bugs: a rare one that
can withdraw a host by mistake, and a small one in the pickers. I found no wrong gain or connection,
no leak and no loss of saved data.

### What I tried
I used the built server, by its calls and in Chromium.
- 300 random changes with the Network screen, the Shelters screen and a sheet left open. After each,
  their ranking, groups, preview and lists matched a model of my own.
- Forms whose sites, places or people change while they're open, Back with a form or a question open,
  a session that ends mid-form and is resumed by the same person or another, and a server that's down.
- Odd typing in the pickers, the tables' search and sorting, markup and long names on a phone, a route
  of 50 hops, and 15 people watching a county while it changes.
- Invitations and reset links after disabling or a new password, two coordinators demoting each other
  at once, ADMIN_EMAIL naming a volunteer or someone who's disabled, and a call from another site.
- Opening data that 713f737 saved, two servers on one folder, and a journal that's cut short, damaged
  or missing. The old book opened whole, and the server refused to start in the other cases.

### Bugs
**1. The answer form can tick a site that was unticked, and then withdraw it without its warning.**
- Input: in the book of src/valley.tests, get Dairy and Estate confirmed, so that Clinic is connected,
  and add Dairy's site Shed. Ann opens Dairy's "Log an answer", unticks Barn and Tank, and chooses No,
  for Shed alone. While that's open, Cora logs a no for Tank, and then corrects it with a yes and
  confirms it. Ann saves, is told that something has changed, and saves again.
- Right answer: Tank stays unticked, and only Shed is declined. Whenever a confirmed site is ticked,
  the choice reads "No, withdraws", and the form warns that every path through it will go.
- What happened: Tank's box ticked itself, while the choice still read "No" and there was no such
  warning. The second save logged "Withdrew Tank" in Ann's name, and cut off Clinic.

**2. A picker finds nothing if a whole name is typed with a space after it or before it.**
- Input: in the same book, type `School ` in a new test's From, or `Abbey ` in a new site's Owner or
  in "Try a yes from". A phone's keyboard usually adds that space to a suggested word.
- Right answer: it's offered first. NOTES.md says that a picker lists a name that's typed in full
  first, and that spacing doesn't make a different name. The Owners screen's search finds `Abbey `.
- What happened: none of the three offers it, and saving says to choose one "that's in the book".
  With a shelter `Gym 2` as well, typing `Gym ` offers only Gym 2, which is the wrong building. Unlike
  the first review's bug 1, this needs nothing odd in the saved name.

### For the owner to decide
- **A disabled coordinator's invitations still work.** Eve invited a second address of hers as a
  coordinator, and was then disabled. Its link still let her in as one. People does list the
  invitation, but doesn't say who sent it.
- **A site that's added while the answer form is open arrives ticked.** Bo added Dairy's Loft while
  Ann was logging a no for Shed. Her first save was stopped, and her second declined Loft too.
- **Searching a table misses some words that it shows.** "Failed" on Links, "Cut off" or a route's
  host on Shelters, and "Confirmed host" on Owners all find no rows, though the last works on Sites.
  Links and Shelters have a filter for the first two, but Owners has none for answers.
- **Escape closes the answer form without asking,** and a note that was typed in it is gone.
- **A phone link escapes its plus sign,** as in `tel:%2B1%20…`. I had no phone to try it on.
