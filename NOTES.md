# Notes
README.md says what an open owner, a gain, a group and a plan are.

## Rules that must always hold
Who may see and do what:
- Nobody sees or changes anything in the book until a coordinator has invited them.
- An invitation belongs to whoever sent it last. Once they stop being a coordinator or are disabled,
  it's canceled unless it has been accepted, and enabling or promoting them doesn't bring it back.
- Every volunteer sees the places, links, answers, diagram and ranking. They can add shelters, sites
  and owners, correct a shelter, and record a test. A volunteer who adds an owner is assigned to them.
- Only the volunteer assigned to an owner, or a coordinator, can change that owner's answer, correct
  the owner or their sites, or read their contact details and the notes of conversations. Anyone
  else's visit sheet doesn't even say whether there are any.
- A volunteer can't change the name or a filled-in address of a place that has a test, worked or
  failed, or a yes. Nor can they rename an owner while any of their sites has a yes, confirmed or
  not. What counts is how things stand when they save, and a refused correction saves nothing.
- Only a coordinator can confirm an agreement, correct a confirmed site, assign an owner, set up
  headquarters, remove a place or an owner, manage people, or see the email addresses that other
  people sign in with.
- Nobody confirms, answers for or removes something that has changed since they saw it. That
  includes whatever would be removed with it: a place's tests, or an owner's contact details and log.

Places, owners and names:
- There's at most one headquarters. Every link joins two different places that are in the book, and
  every site's owner is in the book.
- Removing a place removes all of its tests, earlier ones too. An owner can be removed once they
  have no sites, and their contact details, notes and log go with them.
- Stray spaces never change whether a name is found, or where it comes in an order. Spaces at either
  end are ignored, and a run of them counts as one, in saved names too.

Radio tests:
- A test is recorded in its recorder's name. It can't be dated after today in the network's time
  zone, or before the test that stands for its pair.
- A pair's latest test stands, and decides whether its link counts, in both directions. Of two on one
  day, that's the one recorded later.
- While both of its places are in the book, a test is never lost or altered unless its recorder or a
  coordinator removes it. Only one that stands can be removed, and that leaves everything as if it
  had never been recorded: the pair's latest remaining test stands, with its own result, date, note
  and recorder, or else the pair is untested.

Answers and the log:
- Answers are for each site, so an owner with several may answer differently for each.
- A new site starts with no answer, whatever its owner has said about others. It never changes owner.
- An answer is saved for exactly the sites that show as ticked, and nobody else's change ticks or
  unticks one.
- A site is confirmed only while its owner's answer for it is yes. So a no or "Thinking it over" ends
  a confirmation, and a later yes has to be confirmed again. A repeated yes doesn't end one.
- Every answer and confirmation is logged with what happened, to which sites, who recorded it and
  when. The log can't be edited, and goes only when its owner is removed.
- A no is logged as "Withdrew" for exactly those of its sites that had a yes, confirmed or not, and as
  "Said no to" for the others, including any that were withdrawn already. If that makes two entries,
  they have the same author and time, and "Withdrew" is listed above, with the note and the count of
  shelters cut off.

The network and the ranking:
- A shelter counts as connected only if tested links lead to it from headquarters, and every place
  in between is a confirmed host.
- A shelter doesn't pass messages on. If it will host a relay, its roof is listed as a site too.
- A withdrawal removes every path through that site at once, with no wait for the coordinator.
- Undecided owners are ranked by how many more shelters their yes alone would connect, and ties go by
  name. An owner whose sites all have a yes or a no isn't undecided.

Groups, plans and visit sheets:
- Every undecided owner, group or plan is shown with exactly its gain, which never relies on a refused
  or withdrawn site, or on anyone else's unconfirmed yes.
- Every group that's shown has a shelter that needs all of its members.
- Groups are ranked by their whole gain per owner, highest first and unrounded. Ties go to the
  smaller group, and then by members' names, first against first.
- No group is missing from a list where it belongs while one that ranks below it is shown. A partial
  search is never shown as the ranking.
- A visit sheet names exactly the shelters that the diagram gains for the same plan. It has one entry
  for each of the plan's owners who is still in the book, in order of name, and for nobody else. An
  entry has their volunteer, their contact details that aren't blank, and their latest note, even if
  newer entries in the log have none. It lists their open sites by name, with address and answer, and
  never one that's confirmed, refused or withdrawn.

## Other rules
People:
- People says who sent an invitation until it's accepted. The question before disabling a coordinator
  says if invitations of theirs will be canceled.
- Disabling someone, or canceling their invitation, leaves their owners unassigned.
- A coordinator who's added by ADMIN_EMAIL starts as "Coordinator", with a number if that's taken.

Names and corrections:
- No place, owner or person can be given a name that another of their kind has, ignoring capitals,
  spacing, characters that don't show and the difference between ', ’ and ‘. Something has to show.
  A name is kept as it was typed, and one that's already saved can stay.
- An order by name ignores capitals, and puts Farm 2 before Farm 10. The exception is a shelter's
  advice that any one of several owners would do, which puts Farm 10 before Farm 2.
- A picker lists up to 100 matches, with a name that's typed in full first.
- A correction keeps the tests and answers, and isn't logged. Its form says what's locked, or tells a
  coordinator what will stay. If a lock comes while it's open, what was typed stays, and is refused
  until it's put back.
- To a lock, an address that's only spaces is blank, and a change of capitals or spacing is a change.

Radio tests:
- Tests don't expire, and the lists show just the one that stands for each pair. The question before
  removing it gives the result, date and recorder of the one that would stand, or says that none would.
- The refusal of a future date gives today's. The form starts at the network's today and offers no
  later day. If it's open at midnight it moves on too, unless a date has been entered.
- If a saved test's date hasn't come, as after a change of TIME_ZONE, then until that day it has to be
  removed before its pair can be tested again.

Answers:
- The answer form opens with each site ticked that isn't refused or withdrawn, or with all of them if
  they all are. A site that's added while it's open arrives unticked. "No, withdraws" and the warning
  go by the ticked sites' present answers.

Groups and advice:
- Undecided owners who would connect nothing are still listed, last.
- The Network screen shows the first five groups, offers the first 20, and says if there are more,
  or none.
- A group lists its members by name, each with their volunteer.
- When a shelter's advice names the owners on a route, they're in that route's order.
- If there are too many groups to work out, a shelter that needs several agreements names its route's
  owners without "more than three", and the page of an owner who isn't open says that they're in none.

Plans and visit sheets:
- Anyone can add open owners to the diagram's plan, or take owners out, with no limit. The plan is in
  the address of the page or the sheet, and isn't saved. With nobody left in it, the diagram shows
  today, and the sheet says that there's nobody to visit.
- An owner who stops being open stays in a plan until they're taken out. They add nothing, and are
  marked "no open site".
- A plan can start from today, or from any preview but a withdrawal's. If it starts from a
  confirmation's, adding someone supposes a yes for the first owner's other open sites too.
- Choosing a preview brings the diagram's heading and plan into view.
- The diagram offers everyone "Visit sheet" while it shows a plan of yeses, and at no other time.
- A sheet gives a note's date in the network's time zone, so that it's the same for every reader.
- A printed sheet has no menus or buttons, and doesn't split an entry that fits on a page.
