# A Roof for the Relay

An emergency radio network's book of possible antenna hosts. Volunteers list shelters and sites,
record which pairs have been tested, and log what each building's owner says. The coordinator
confirms agreements. Everyone sees the network as a diagram, and a ranking of whose yes would
connect the most shelters that are still cut off. Where it takes two or three owners, it ranks those
groups too, and anyone can try a plan of several yeses on the diagram, and print a sheet of whom to
call and where to go. NOTES.md has the rules.

## Starting it
    ADMIN_EMAIL=you@example.com ADMIN_PASSWORD=a-long-password stet run --watch

Open http://127.0.0.1:8081 and sign in with those, as the first coordinator. The first screen says
what to add. Invite volunteers under People: `stet run` prints each invitation in place of mailing
it. Any coordinator can demote or disable another. This and `stet test` need Node 22.15 or later.

## Invitations from an earlier release
Disabling or demoting a coordinator cancels their invitations that haven't been accepted. **That
doesn't cover one that an earlier release saved,** since its sender isn't known. People lists it
with no "Invited by", and its link works for a week after it was sent. So after upgrading, cancel
any such invitation that you don't know, or send it again to make it yours.

Back up before that upgrade, since an earlier release can't open the book afterward.

The log keeps the entries that an earlier release wrote, so an old "Withdrew" may name a site that
never had a yes.

## Where it trusts volunteers
A coordinator invites each volunteer and can disable them, so two things are left open on purpose.
- People change their own names. Two names can't read the same, but one who means to can still pass
  for someone else in the log, with a look-alike letter, a blank symbol or reversed text.
- There's no limit on what a volunteer adds. One who scripts thousands of rows can make the overview
  slow or fail for everyone. "What's only tested" has the sizes.

## The limit on groups
The search tries single owners, then pairs, then threes. It only adds an owner to a set if it takes
the whole set to reach one of their open sites. It gives up if **the sets of any one size, times the
book's places plus working links, would pass 100 million.** The screens then say that there are too
many possible groups, and the rest of each goes on working.

With 400 sites, 150 shelters and 1,500 links, that allows about 48,000 sets. No simulated county of
that size needed 10,000. The same places can pass the limit with 6,000 links between random pairs.

## What's proved
The overview is the Network screen. NOTES.md says what an open owner, a gain and a group are.

Whenever the server sends a screen its data, for any book:
- A shelter counts as connected exactly when tested links lead to it from headquarters with only
  confirmed hosts in between. The overview counts just those, and the route that's given for each
  has the fewest hops.
- The overview ranks every undecided owner once, and nobody else, from most shelters to fewest. Each
  comes with exactly the shelters that their yes alone would add. It lists the yeses to confirm in
  the same way, by what confirming each would add.
- Those figures are exact on the owners' screens too. So is what the list of sites says that a
  withdrawal would cut off.
- The overview lists exactly the shelters that are cut off. The advice for each, there and on the
  shelters' screens, is the first of these that fits:
  1. every owner whose confirmation alone would connect it
  2. every owner whose yes alone would, all of whom are undecided
  3. the highest ranked of the smallest groups that would, unless the search for groups gave up
  4. the owners who are still needed on a shortest open route, with "more than three" only if no
     three or fewer would do
  5. that no route is open.
- Unless the search gave up, a list of groups is exactly the top of the whole ranking: the first 20
  in the overview, and an owner's first five on their page. It says truly whether there are more.
  Each group is two or three open owners with a shelter that needs them all. It comes with exactly
  its gain, and "Said yes" marks just the members who aren't undecided.
- The diagram has every place and every working link, and no others. Each is marked on, off, gained
  or lost by whether it carries messages today and in the preview. A plan names each of its owners
  who is still in the book, once. No preview or gain relies on a refused or withdrawn site.
- A visit sheet has each of its plan's owners who is still in the book, once, and nobody else. Its
  shelters are exactly those that the diagram gains for that plan. Each entry lists exactly that
  owner's open sites, with their addresses and answers, and so none that's confirmed, refused or
  withdrawn.

For an answer, a confirmation or a test that's sent:
- An answer is accepted exactly when it's from the owner's volunteer or a coordinator, their screen
  is up to date, and it's for one or more of that owner's sites. It's applied to just those sites.
  Unless it's a yes, no route passes through them afterward.
- A coordinator's confirmation is accepted exactly when their screen is up to date and a yes is
  waiting. It confirms just the sites that they saw waiting.
- Each of those adds one entry to the log, which names just those sites. But if only some of a no's
  sites had a yes, it adds two: a withdrawal of just those, and a no for the others.
- A test that's accepted stands, as it was sent. Its recorder can remove it straight away, and the
  places and all the tests are then as they were.

For every change that the server can save, by any route:
- Only an owner's assigned volunteer or a coordinator changes their answer, corrects their sites or
  contact details, or writes in their log. This doesn't stop others from adding a site for them.
- Only a coordinator confirms a site, and only after a yes. A new site starts with no answer.
- A volunteer can't take over, reassign or remove an owner, remove a place, or rename someone else.
- A volunteer can't change the name or a filled-in address of a place that has a test or a yes, or
  the name of an owner who has a yes standing.
- Every change of a site's answer is logged, though removing a site isn't, even a confirmed one. A
  no is logged as a withdrawal of exactly the sites that had a yes.
- An entry in the log says truly what happened, to which of its owner's sites, who wrote it and
  when. Neither it nor its note is ever edited.
- A test is recorded in its recorder's name, and isn't dated before the one that it replaces, or
  after today in the network's time zone. While both of its places are in the book, it's never lost
  or altered unless its recorder or a coordinator removes it. If it had taken another's place, that
  one then stands.
- A removed owner's contact details, notes and log go with them.
- Only a coordinator changes the record of who sent an invitation, and never to someone else's name.
  That an invitation is recorded, and canceled when its sender leaves, is only tested.

About what's confidential (src/privacy.stet):
- Only an owner's volunteer and the coordinators can read their contact details and the notes in
  their log. What any other volunteer's screens are sent is the same whatever those say, and so is
  the reply if they try to correct an owner. No other change that a volunteer can make reads them.
- Saving contact details or a note copies nothing of them to the rest of the book.
- The address that someone signs in with is only looked up for a coordinator, or for
  signing in or out, passwords and mail.

### Where the proofs stop
- They end at what the server returns, and say nothing of the page, of timing, or of a call that
  panics. They rest on Stet's store and sign-in working as documented, which includes keeping
  strangers out, and volunteers off a coordinator's routes.
- They allow the search for groups to give up on any book, and a shelter's advice to skip its group
  as if it had. That this only happens past the limit is only tested.
- The proof of what's confidential covers the queries that src/privacy.stet lists, which is all that
  a volunteer can call today. One that's left off that list couldn't read a note, but could count
  them.
- They're about what's in the book now. What's removed can stay in the store's files for a day, and
  in backups. So can the reply to a correction, with its contact details, which only its sender can
  get again.
- The rules on changes say nothing of what an earlier release saved. Old rows are only held to the
  checks in `State.invariants`.

## What's checked as it runs
A change that would break one of these is refused. That no permitted change does is only tested.
The first two are also checked on every row when a release that has changed them first starts.
- The test that stands is its pair's latest. It's proved that this check misses no row.
- There's at most one headquarters, every site's owner is in the book, every link joins two
  different places that are in the book, and no earlier test outlasts its pair's link.
- Only a coordinator changes headquarters.
- A new name shows, and doesn't read the same as another of its kind.

## What's only tested
- That queries answer, and that the other permitted changes go through. src/model.tests and
  src/retests.tests draw steps at random, and compare the book with plain models.
- That a screen counts as stale just when what's being decided has changed. src/stale.tests tries
  every decision after every kind of change.
- That TIME_ZONE, or the machine's zone, gives the right date for today. The proofs start from that
  date. The form gets it from the server, and no test has a device whose clock is wrong.
- Which names count as reading the same.
- That no invitation recorded as someone's lets anyone in once they're disabled or demoted.
  src/invitations.tests compares random comings and goings with a plain model, and tries every link.
- That only its user ticks a box on the answer form, and that it warns of and sends just the ticked
  sites. src/answer_form.tests mixes random clicks with other people's changes.
- That stray spaces don't change what a picker offers, or any order. src/order.tests compares the
  screens before and after every name is given some.
- That a book from the release before invitations had senders still works. test/earlier_release.py
  starts the built server on one.
- That an answer's note, contact details and corrections are saved as they were typed.
- That the lists of owners and sites leave nobody out, and that they and an owner's or a site's page
  give the right answer for each site.
- That tied groups are in order of name, and each member's name and volunteer. src/groups.tests
  compares the search with trying every two and three owners.
- The order of ties and of lists by name, the names in a shelter's advice, the overview's other
  counts, the lists of tests and of log entries, an entry's count of shelters gained or lost, and
  which of a no's two entries has the note.
- On a visit sheet, the order, each owner's volunteer, that their volunteer and the coordinators get
  the right contact details, and which note is the latest, with its date and author.
- That the routes which look up accounts give no email address to a volunteer or a visitor, and
  that strangers get nothing from the book.
- Races, lost replies, crashes and restarts. test/county.py checks the ranking and the groups
  against plain models on the built server, with 550 places.
- That each screen's data comes within a second for 300 owners, 550 places and 1,500 links. The
  slowest takes about 0.2 s, or 0.5 s if the places are in one long line. A search for groups that's
  just under its limit takes about a second.
- Speed and memory. With 1,000 owners and 1,000 connected shelters, the overview takes 0.3 s. That
  grows with their product, to 8 s at 5,000 of each. A route of 3,000 hops is too long for a
  request's memory, and the overview then fails.
- All that the page shows, including the diagram's layout. It has only been tried in Chromium.
  That a printed sheet doesn't split an entry was checked by hand, in a PDF, and has no test.

## Finding your way
- src/rows.stet and src/state.stet have the saved data, src/rules.stet the rules on every change,
  and src/access.stet who may do what. src/network.stet and src/ranking.stet work out what's
  connected.
- src/groups.stet says what a group is and finds them all, on the numbered copy of the network in
  src/graph.stet. Their lemmas are in src/proofs/. src/shortlist.stet makes the screens' lists.
- src/sheet.stet makes the visit sheet.
- site/ is the page, which starts in site/src/app.stet. src/town.tests is the town that scenes use,
  and src/valley.tests is a book whose shelters need groups.
- The page uses Stet's look, data_table, zoomable, dialog, menus, combobox, toasts and tooltips. It
  leaves tabs, since each list has an address of its own, and panes, since the diagram scales to fit
  its column. The ranking, the log, People and a visit sheet are lists and not tables. There's no
  part that draws a graph, so site/src/placement.stet lays the diagram out.
- `State.links` has the test that stands for each pair, and is all that the network is made from.
  The rest wait in `State.earlier_tests`.
- src/time_zone.stet reads the network's zone, and `State.today` gives the date there.
- src/unique_names.stet says when two names read the same, and checks each new one. share/spacing.stet
  takes out stray spaces, for finding and sorting.
- After a saved type changes, run `stet accept`.

## Putting it online
Stet's pages are experimental, and `stet doc KNOWN.pages` lists their known bugs.

For a hosting service, run `stet release --verify --target x86_64-linux-gnu` and then `stet deploy docker`, which adds a Dockerfile and out/backup. Ship everything in out/, and give it these settings. `stet doc DEPLOY BACKUPS` has the rest.
- HOST=0.0.0.0 serves other machines, and PORT is 8080 by default. HOSTS lists the names that people call it by, separated by commas, such as notes.example.com or a router's nas.lan or nas.fritz.box. The server refuses any other, apart from an address or a local name such as localhost.
- STET_BEHIND_PROXY=https says that a proxy in front of it handles TLS. With no proxy, as on a local network, set it to `none`. Passwords and cookies then travel unencrypted.
- DATA is the folder that it saves in, which has to be on a disk that lasts. After the first start, set DATA_THERE=1, so that it won't start empty if that disk is missing. Back it up with `out/backup --from FOLDER --to NEW_FOLDER`, and never with cp.
- ADMIN_EMAIL and ADMIN_PASSWORD add a coordinator. Use an address that's yours, since its mail can reset the password. If no coordinator can sign in, a new address adds another.
- TIME_ZONE is the network's time zone, by a name such as America/Chicago. It decides what day it is, and so the latest date that a test can have. Without it the server uses its machine's zone, which in a container is usually UTC. An unknown name stops it from starting. The zones' rules are built in, so if your country changes its clocks, release again with a newer Stet.
- SMTP is the mail relay's HOST:PORT, and SMTP_LOGIN is user:password@HOST if it needs a login. MAIL_FROM is the sender's address, and SITE_URL is where a mail's links lead.
