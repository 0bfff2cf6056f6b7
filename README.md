# A Roof for the Relay

An emergency radio network's book of possible antenna hosts. Volunteers list shelters and sites,
record which pairs have been tested, and log what each building's owner says. The coordinator
confirms agreements. Everyone sees the network as a diagram, and a ranking of whose yes would
connect the most shelters that are still cut off. NOTES.md has the rules.

## Starting it
    ADMIN_EMAIL=you@example.com ADMIN_PASSWORD=a-long-password stet run --watch

Open http://127.0.0.1:8081 and sign in with those, as the first coordinator. The first screen says
what to add. Invite volunteers under People: `stet run` prints each invitation in place of mailing
it. Any coordinator can demote or disable another. This and `stet test` need Node 22.15 or later.

## What's proved
For every network:
- A shelter counts as connected exactly when tested links lead to it from headquarters with only
  confirmed hosts in between. So no route passes through a site that's withdrawn or unconfirmed.
- The ranking's figure for an owner is exactly the shelters that their yes alone would add, and the
  ranking runs from most to fewest. Of the owners that it's given, it has just the undecided ones.
- Applying a no leaves none of the sites that it was for agreed or confirmed.

For every change that the server can save:
- Only an owner's assigned volunteer or a coordinator changes their answer or edits their sites.
- Only a coordinator confirms a site, and only after a yes. A new site starts with no answer.
- A volunteer can't take over, reassign or remove an owner.
- The log names who wrote each entry and when, and an entry is never edited.
- While both of its places are in the book, a test is never lost or altered unless its recorder or a
  coordinator removes it. If it had taken another's place, that one then stands, just as it was.

Saved contact details and notes are only opened for the owner's volunteer or a coordinator. These
proofs rest on Stet's store and sign-in working as documented.

## What's only tested
- The other rules in `State.rules` and `State.invariants`, which are also checked on every change.
- That a permitted change goes through, that the answer that was sent is the one that's applied, and
  the refusals of stale screens, dates and repeated names.
- That the test that stands is its pair's latest, and that recording a test and removing it leaves
  the connected shelters and the ranking as they were. src/retests.tests draws cases at random.
- That each screen's query gives the proved functions the right input and passes on their answers,
  that routes are the shortest, the order of ties, and the advice on what a cut-off shelter needs.
- That no reply gives away contact details, notes or email addresses, and that strangers get nothing
  from the book.
- Races, lost replies, crashes and restarts. test/county.py checks the ranking against a plain model
  on the built server, with 550 places.
- All that the page shows, including the diagram's layout. It has only been tried in Chromium.

## Finding your way
- src/rows.stet and src/state.stet have the saved data, src/rules.stet the rules on every change, and
  src/access.stet who may do what. src/network.stet and src/ranking.stet work out what's connected.
- site/ is the page, which starts in site/src/app.stet. src/town.tests is the town that scenes use.
- The page uses Stet's look, data_table, zoomable, dialog, menus, combobox, toasts and tooltips. It
  leaves tabs, since each list has an address of its own, and panes, since the diagram scales to fit
  its column. The ranking, the log and People are short lists and not tables. There's no part that
  draws a graph, so site/src/placement.stet lays the diagram out.
- `State.links` has the test that stands for each pair, and is all that the network is made from.
  The rest wait in `State.earlier_tests`.
- After a saved type changes, run `stet accept`.

## Putting it online
Stet's pages are experimental, and `stet doc KNOWN.pages` lists their known bugs.

For a hosting service, run `stet release --verify --target x86_64-linux-gnu` and then `stet deploy docker`, which adds a Dockerfile and out/backup. Ship everything in out/, and give it these settings. `stet doc DEPLOY BACKUPS` has the rest.
- HOST=0.0.0.0 serves other machines, and PORT is 8080 by default. HOSTS lists the names that people call it by, separated by commas, such as notes.example.com or a router's nas.lan or nas.fritz.box. The server refuses any other, apart from an address or a local name such as localhost.
- STET_BEHIND_PROXY=https says that a proxy in front of it handles TLS. With no proxy, as on a local network, set it to `none`. Passwords and cookies then travel unencrypted.
- DATA is the folder that it saves in, which has to be on a disk that lasts. After the first start, set DATA_THERE=1, so that it won't start empty if that disk is missing. Back it up with `out/backup --from FOLDER --to NEW_FOLDER`, and never with cp.
- ADMIN_EMAIL and ADMIN_PASSWORD add a coordinator. Use an address that's yours, since its mail can reset the password. If no coordinator can sign in, a new address adds another.
- SMTP is the mail relay's HOST:PORT, and SMTP_LOGIN is user:password@HOST if it needs a login. MAIL_FROM is the sender's address, and SITE_URL is where a mail's links lead.
