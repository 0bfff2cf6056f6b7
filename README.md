# A Roof for the Relay

This is a web app for an emergency radio network. It tells the network's volunteers whom to ask
next, so that as many shelters as possible can reach headquarters.

A shelter that's too far from headquarters needs relays to pass its messages on, and each relay needs
a building's owner to host it. Volunteers keep a shared book of the shelters, the possible sites, the
radio tests between them and what each owner has said. A coordinator confirms the agreements. The app
draws the network, and ranks the owners by how many more shelters their yes would connect.

## From an empty book to a connected shelter
You need Stet, and Node 22.15 or later. Start the server from this folder. It saves the book in data/.

    ADMIN_EMAIL=you@example.com ADMIN_PASSWORD=a-long-password stet run --watch

1. Open http://127.0.0.1:8081, and sign in with that address and password. You're the first
   coordinator.
2. Press **Name headquarters**, enter `Town Hall`, and press **Add**.
3. Go to **Shelters**, press **Add a shelter**, and add `Elm School`.
4. Go to **Owners**, press **Add an owner**, and add `Mill Co`. Their page opens. Press **Add a site**
   there, and add `Mill Roof`.
5. Go to **Links**, and press **Record a test**. Enter `Mill Roof` under From and `Town Hall` under
   To, leave "It worked" chosen, and press **Save the test**. Do the same from `Mill Roof` to
   `Elm School`.
6. Go to **Network**. It says "0 of 1 shelter connected". "Who to ask next" has Mill Co with +1,
   because their yes would connect Elm School.
7. Click **Mill Co**, press **Log an answer**, choose **Yes**, and press **Save the answer**.
8. Go back to **Network**. Mill Co is now under "Said yes" with +1. The count is still 0, since a yes
   doesn't count until a coordinator confirms it.
9. Press **Confirm**, and then **Confirm it**. The screen says "1 of 1 shelter connected".

To bring in volunteers, invite them under **People**, since nobody can join without an invitation.
`stet run` prints each invitation in place of mailing it. There can be several coordinators, and any
of them can demote or disable another.

## When one yes isn't enough
Some shelters need relays from several owners. These words describe how the app deals with that.
- A *host* is a site whose owner's yes has been confirmed. A *link* joins two places whose latest
  radio test worked.
- A site is *open* if it has no answer, is being thought over, or has a yes that isn't confirmed. An
  *open owner* is one who has an open site. They're also *undecided* if one of those has no yes yet.
  A route is open if none of its sites has been refused or withdrawn.
- The *gain* of some owners is the shelters, cut off today, that would be connected if all of their
  open sites were confirmed. Nobody else's unconfirmed yes counts. The +1 above is Mill Co's gain.
- A *group* is two or three open owners with a shelter that needs all of them: leave any one out, and
  it stays cut off. "Who to ask together" ranks the groups by their gain per owner.
- A *plan* is any owners whose yeses you want to try together. Add them under "Try a yes from", and
  the diagram previews their gain without saving anything. **Visit sheet** then gives a page to
  print, of whom to call and where to go.

NOTES.md has the exact rules.

## The main promises
Stet proves these of the server, for every book and every request.
- **The count is true.** A shelter counts as connected exactly when tested links lead to it from
  headquarters through confirmed hosts. A withdrawal removes every path through that site at once.
- **The ranking is true.** It has every undecided owner, from most shelters to fewest, each with
  exactly their gain. Each group and plan that's shown has exactly its gain too.
- **Only the right people decide.** Only an owner's assigned volunteer or a coordinator can change
  their answer. Only a coordinator can confirm it, and only after a yes.
- **Every answer is logged,** with who recorded it and when, and the log can't be edited.
- **Contact details and notes of conversations are confidential.** Only the owner's volunteer and the
  coordinators can read them.

The page itself is only tested. So are keeping strangers out, canceling invitations, the order of
ties, surviving a crash, and speed. The next three sections have the fine print, and "Limits and
warnings" follows them.

To run the proofs and the tests yourself, use `stet prove --thorough` and then
`stet test --thorough --scripts`. Each takes a few minutes.

## What's proved

### What the screens are sent
These hold for any book, whenever the server sends a screen its data.
- A shelter counts as connected exactly when tested links lead to it from headquarters with only
  confirmed hosts in between. The Network screen counts just those, and the route that's given for
  each has the fewest hops.
- The Network screen ranks every undecided owner once, and nobody else, from most shelters to
  fewest. Each comes with exactly the shelters that their yes alone would add. It lists the yeses to
  confirm in the same way, by what confirming each would add.
- Those figures are exact on the owners' screens too. So is what the list of sites says that a
  withdrawal would cut off.
- The Network screen lists exactly the shelters that are cut off. The advice for each, there and on
  the shelters' screens, is the first of these that fits:
  1. every owner whose confirmation alone would connect it
  2. every owner whose yes alone would, all of whom are undecided
  3. the highest ranked of the smallest groups that would, unless the search for groups gave up
  4. the owners who are still needed on a shortest open route, with "more than three" only if no
     three or fewer would do
  5. that no route is open.
- Unless the search gave up, a list of groups is exactly the top of the whole ranking: the first 20
  on the Network screen, and an owner's first five on their page. It says truly whether there are
  more. Each group is two or three open owners with a shelter that needs them all. It comes with
  exactly its gain, and "Said yes" marks just the members who aren't undecided.
- The diagram has every place and every working link, and no others. Each is marked on, off, gained
  or lost by whether it carries messages today and in the preview. A plan names each of its owners
  who is still in the book, once. No preview or gain relies on a refused or withdrawn site.
- A visit sheet has each of its plan's owners who is still in the book, once, and nobody else. Its
  shelters are exactly those that the diagram gains for that plan. Each entry lists exactly that
  owner's open sites, with their addresses and answers, and so none that's confirmed, refused or
  withdrawn.

### Answers, confirmations and radio tests
- An answer is accepted exactly when it's from the owner's volunteer or a coordinator, their screen
  is up to date, and it's for one or more of that owner's sites. It's applied to just those sites.
  Unless it's a yes, no route passes through them afterward.
- A coordinator's confirmation is accepted exactly when their screen is up to date and a yes is
  waiting. It confirms just the sites that they saw waiting.
- Each of those adds one entry to the log, which names just those sites. But if only some of a no's
  sites had a yes, it adds two: a withdrawal of just those, and a no for the others.
- A test that's accepted stands, as it was sent. Its recorder can remove it straight away, and the
  places and all the tests are then as they were.

### Every change
These hold for every change that the server can save, by any route.
- Only an owner's assigned volunteer or a coordinator changes their answer, corrects their sites or
  contact details, or writes in their log. This doesn't stop others from adding a site for them.
- Only a coordinator confirms a site, and only after a yes. A new site starts with no answer.
- A volunteer can't take over, reassign or remove an owner, remove a place, or rename someone else.
- A volunteer can't change the name or a filled-in address of a place that has a test or a yes, or
  the name of an owner who has a yes standing.
- Every change of a site's answer is logged, though removing a site isn't, even a confirmed one. A
  no is logged as a withdrawal of exactly the sites that had a yes.
- An entry in the log says truly what happened, to which of its owner's sites, who wrote it and
  when. Neither it nor its note is ever edited.
- A test is recorded in its recorder's name, and isn't dated before the one that it replaces, or
  after today in the network's time zone. While both of its places are in the book, it's never lost
  or altered unless its recorder or a coordinator removes it. If it had taken another's place, that
  one then stands.
- A removed owner's contact details, notes and log go with them.
- Only a coordinator changes the record of who sent an invitation, and never to someone else's name.
  It's only tested that an invitation is recorded, and is canceled when its sender leaves.

### What's confidential
- Only an owner's volunteer and the coordinators can read their contact details and the notes in
  their log. What any other volunteer's screens are sent is the same whatever those say, and so is
  the reply if they try to correct an owner. No other change that a volunteer can make reads them.
- Saving contact details or a note copies nothing of them to the rest of the book.
- The address that someone signs in with is only looked up for a coordinator, or for signing in or
  out, passwords and mail.

### Where the proofs stop
- The proofs end at what the server returns, and say nothing of the page, of timing, or of a call
  that panics. They rest on Stet's store and sign-in working as documented, which includes keeping
  strangers out, and volunteers off a coordinator's routes.
- They allow the search for groups to give up on any book, and a shelter's advice to skip its group
  as if it had. It's only tested that this happens only past the limit on groups, given below.
- The proof of what's confidential covers the queries that src/privacy.stet lists, which is all that
  a volunteer can call today. One that's left off that list couldn't read a note, but could count
  them.
- The proofs are about what's in the book now. What's removed can stay in the store's files for a
  day, and in backups. So can the reply to a correction, with its contact details, which only its
  sender can get again.
- The rules on changes say nothing of what an earlier release saved. Old rows are only held to the
  checks in `State.invariants`.

## What's checked as it runs
A change that would break one of these is refused. It's only tested that no permitted change does.
The first two are also checked on every row when a release that has changed them first starts.
- The test that stands is its pair's latest. It's proved that this check misses no row.
- There's at most one headquarters, every site's owner is in the book, every link joins two
  different places that are in the book, and no earlier test outlasts its pair's link.
- Only a coordinator changes headquarters.
- A new name shows, and doesn't read the same as another of its kind.

## What's only tested
No proof covers any of what follows.

### The server
- Queries answer, and the other permitted changes go through. src/model.tests and src/retests.tests
  draw steps at random, and compare the book with plain models.
- Strangers get nothing from the book, and a request to join is refused. The routes that look up
  accounts give no email address to a volunteer or a visitor.
- No invitation that's recorded as someone's lets anyone in once they're disabled or demoted.
  src/invitations.tests compares random comings and goings with a plain model, and tries every link.
- A screen counts as stale just when what's being decided has changed. src/stale.tests tries every
  decision after every kind of change.
- TIME_ZONE, or the machine's zone, gives the right date for today. The proofs start from that date.
  The form gets it from the server, and no test has a device whose clock is wrong.
- The right names count as reading the same.
- An answer's note, contact details and corrections are saved as they were typed.
- The lists of owners and sites leave nobody out. They, and an owner's or a site's page, give the
  right answer for each site.
- Tied groups are in order of name, and each member has the right name and volunteer.
  src/groups.tests compares the search with trying every two and three owners.
- Other ties and lists are in order of name too. A shelter's advice has the right names, and the
  Network screen's other counts and the lists of tests and of log entries are right.
- An entry in the log has the right count of shelters gained or lost, and of a no's two entries, the
  withdrawal has the note.
- A visit sheet is in order, and has each owner's volunteer and their latest note, with its date and
  author. Their volunteer and the coordinators get the right contact details.
- The book survives races, lost replies, crashes and restarts. src/races_and_crashes.tests simulates
  most of those.
- A book from the release before invitations had senders still works. test/earlier_release.py starts
  the built server on one.

### The page
- All that the page shows is only tested, including the diagram's layout, and it has only been tried
  in Chromium. src/first_use.tests follows the example above.
- Only its user ticks a box on the answer form, and it warns of and sends just the ticked sites.
  src/answer_form.tests mixes random clicks with other people's changes.
- Stray spaces don't change what a picker offers, or any order. src/order.tests compares the screens
  before and after every name is given some.
- Two things were only checked by eye, and have no test. A printed sheet doesn't split an entry, and
  when a session ends, the sign-in covers a form that was open.

### Speed and memory
- With 300 owners, 550 places and 1,500 links, each screen's data comes within a second. The slowest
  takes about 0.2 s, or 0.5 s if the places are in one long line. test/county.py checks the ranking
  and the groups against plain models at that size, on the built server.
- A search for groups that's just under its limit takes about a second.
- With 1,000 owners and 1,000 connected shelters, the Network screen's data takes 0.3 s. That grows
  with their product, to 8 s at 5,000 of each.
- A route of 3,000 hops is too long for a request's memory, and the Network screen then fails.

## Limits and warnings

### Volunteers are trusted
A coordinator invites each volunteer and can disable them, so two things are allowed on purpose.
- People change their own names. Two names can't read the same, but one who means to can still pass
  for someone else in the log, with a look-alike letter, a blank symbol or reversed text.
- There's no limit on what a volunteer adds. One who scripts thousands of rows can make the Network
  screen slow or fail for everyone. "Speed and memory" has the sizes.

### The limit on groups
The search for groups tries single owners, then pairs, then threes. It only adds an owner to a set
if it takes the whole set to reach one of their open sites. It gives up if **the sets of any one
size, times the book's places plus working links, would pass 100 million.** The screens then say
that there are too many possible groups, and the rest of each goes on working.

With 400 sites, 150 shelters and 1,500 links, that allows about 48,000 sets. No simulated county of
that size needed 10,000. The same places can pass the limit with 6,000 links between random pairs.

### Upgrading from an earlier release
Back up before you upgrade from a release that didn't record who sent an invitation, since it can't
open the book afterward.

Disabling or demoting a coordinator cancels their invitations that haven't been accepted. **That
doesn't cover one that such a release saved,** since its sender isn't known. People lists it with no
"Invited by", and its link works for a week after it was sent. So after upgrading, cancel any such
invitation that you don't know, or send it again to make it yours.

The log keeps the entries that an earlier release wrote, so an old "Withdrew" may name a site that
never had a yes.

## Putting it online
Stet's pages are experimental, and `stet doc KNOWN.pages` lists their known bugs.

For a hosting service, run `stet release --verify --target x86_64-linux-gnu` and then
`stet deploy docker`, which adds a Dockerfile and out/backup. Ship everything in out/, and give it
these settings. `stet doc DEPLOY BACKUPS` has the rest.
- HOST=0.0.0.0 serves other machines, and PORT is 8080 by default. HOSTS lists the names that people
  call it by, separated by commas, such as notes.example.com or a router's nas.lan or nas.fritz.box.
  The server refuses any other, apart from an address or a local name such as localhost.
- STET_BEHIND_PROXY=https says that a proxy in front of it handles TLS. With no proxy, as on a local
  network, set it to `none`. Passwords and cookies then travel unencrypted.
- DATA is the folder that it saves in, which has to be on a disk that lasts. After the first start,
  set DATA_THERE=1, so that it won't start empty if that disk is missing. Back it up with
  `out/backup --from FOLDER --to NEW_FOLDER`, and never with cp.
- ADMIN_EMAIL and ADMIN_PASSWORD add a coordinator. Use an address that's yours, since its mail can
  reset the password. If no coordinator can sign in, a new address adds another.
- TIME_ZONE is the network's time zone, by a name such as America/Chicago. It decides what day it
  is, and so the latest date that a test can have. Without it the server uses its machine's zone,
  which in a container is usually UTC. An unknown name stops it from starting. The zones' rules are
  built in, so if your country changes its clocks, release again with a newer Stet.
- SMTP is the mail relay's HOST:PORT, and SMTP_LOGIN is user:password@HOST if it needs a login.
  MAIL_FROM is the sender's address, and SITE_URL is where a mail's links lead.

## Finding your way
The server is in src/, and the page is in site/. AGENTS.md says what to keep in mind as you change
them.
- src/rows.stet and src/state.stet have the saved data. `State.rules` lists the rules on every change
  by subject, src/rules.stet has their checks, and src/access.stet says who may do what.
- `State.links` has the test that stands for each pair, and is all that the network is made from.
  The rest wait in `State.earlier_tests`.
- src/network.stet and src/ranking.stet work out what's connected, and src/overview.stet makes the
  Network screen's data. src/sheet.stet makes the visit sheet.
- src/groups.stet says what a group is and finds them all, on the numbered copy of the network in
  src/graph.stet. Their lemmas are in src/proofs/. src/shortlist.stet makes the screens' lists.
- src/privacy.stet proves that nothing confidential is given away.
- src/unique_names.stet says when two names read the same, and checks each new one.
  share/spacing.stet takes out stray spaces, and src/owner_order.stet puts owners in order of name.
- src/time_zone.stet reads the network's zone, and `State.today` gives the date there.
- The page starts in site/src/app.stet. It uses Stet's look, data_table, zoomable, dialog, menus,
  combobox, toasts and tooltips. It leaves tabs, since each list has an address of its own, and
  panes, since the diagram scales to fit its column. The ranking, the log, People and a visit sheet
  are lists and not tables. There's no part that draws a graph, so site/src/placement.stet lays the
  diagram out.
