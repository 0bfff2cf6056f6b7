# Notes

## Open questions
None.

## Rules that must always hold
Who may see and do what:
- Nobody sees or changes anything in the book until a coordinator has invited them.
- Once someone stops being a coordinator or is disabled, no invitation recorded as theirs lets anyone
  new in.
- Every volunteer sees the places, links, answers, diagram and ranking. They can add shelters, sites
  and owners, correct a shelter, and record a test.
- Only the volunteer assigned to an owner, or a coordinator, can change that owner's answer.
- Only they can correct that owner or the owner's sites, or read the owner's contact details and the
  notes of conversations, even on a visit sheet.
- A volunteer can't change the name or a filled-in address of a place that has a test, worked or
  failed, or a yes. Nor can they rename an owner while any of their sites has a yes, confirmed or
  not. What counts is how things stand when they save, and a refused correction saves nothing.
- Only a coordinator can see the email addresses that other people sign in with.
- Only a coordinator can confirm an agreement, correct a confirmed site, assign an owner, set up
  headquarters, remove a place or an owner, or manage people. A volunteer who adds an owner is
  assigned to them.
- A test is recorded in its recorder's name. While both of its places are in the book, it's never
  lost or altered unless they or a coordinator remove it.

Names:
- Stray spaces never change whether a name is found, or where it comes in an order. Spaces at either
  end are ignored, and a run of them counts as one, in saved names too.

The network:
- A shelter counts as connected only if tested links lead to it from headquarters, and every place
  in between is a confirmed host.
- A shelter doesn't pass messages on. If it will host a relay, its roof is listed as a site too.
- A withdrawal removes every path through that site at once, with no wait for the coordinator.
- A site is confirmed only while its owner's answer for it is yes. A yes after a withdrawal has to
  be confirmed again.
- Answers are for each site, so an owner with several may answer differently for each.
- An answer is saved for exactly the sites that show as ticked, and nobody else's change ticks or
  unticks one.
- A new site starts with no answer, whatever its owner has said about others. It never changes
  owner.
- Undecided owners are ranked by how many more shelters their yes alone would connect.
- An owner whose sites all have a yes or a no isn't undecided. A yes that isn't confirmed counts
  toward nobody else's figure.
- No test is accepted with a date that hasn't come in the network's time zone.
- A pair's latest test stands, and decides whether its link counts.
- Recording a test and then removing it leaves the links, the connected shelters and the ranking as
  they were.
- Every answer and confirmation is logged with what happened, to which sites, who recorded it and
  when. The log can't be edited, and goes only when its owner is removed.
- A new entry says "Withdrew" of exactly those sites in the no that had a yes.
- Removing an owner removes their contact details and notes.
- There's at most one headquarters. Every link joins two different places that are in the book, and
  every site's owner is in the book.
- Nobody confirms, answers for or removes something that has changed since they saw it. That
  includes whatever would be removed with it: a place's tests, or an owner's contact details and
  log.

Groups and plans:
- An owner is *open* if any of their sites has no answer, is being thought over, or has an
  unconfirmed yes.
- Some owners' *gain* is the shelters, cut off today, that would be connected if all of their sites
  were confirmed, except any refused or withdrawn. Nobody else's unconfirmed yes counts.
- Every group or plan is shown with exactly its gain, and never relies on a refused or withdrawn
  site.
- A *group* is two or three open owners. Every group that's shown has a shelter that needs all of
  its members: leave any one out, and it stays cut off.
- Groups are ranked by their whole gain per owner, highest first and unrounded. Ties go to the
  smaller group, and then by members' names, first against first.
- No group is missing from a list where it belongs while one that ranks below it is shown. A partial
  search is never shown as the ranking.
- A visit sheet has each of its plan's owners who is still in the book, once, and nobody else.
- Its shelters are exactly those that the diagram gains for the same plan.
- It never lists a site that's confirmed, refused or withdrawn.

## Other rules
- A link works both ways. Of two tests on one day, the one recorded later stands.
- Tests don't expire.
- A test can't be dated before the one that stands. A removed test holds nothing back.
- The refusal of a future date gives today's. The form starts at the network's today and offers no
  later day. If it's open at midnight it moves on too, unless a date has been entered.
- A saved test keeps its date, even one that hasn't come, as after a change of TIME_ZONE. Until that
  day, it has to be removed before its pair can be tested again.
- A picker lists up to 100 matches, with a name that's typed in full first.
- The route that's shown for a shelter is one with the fewest hops.
- The lists show just the test that stands for each pair, and only that one can be removed.
- Removing a test takes away that test alone. The pair's latest remaining test then stands, with its
  own result, date, note and recorder. If none remains, the pair is untested.
- The question before a removal gives the result, date and recorder of the test that would stand
  afterward, or says that none would.
- The answer form opens with each site ticked that isn't refused or withdrawn, or with all of them if
  they all are. A site that's added while it's open arrives unticked. "No, withdraws" and the warning
  go by the ticked sites' present answers.
- A no for a site that was agreed or confirmed is a withdrawal. "Thinking it over" also ends a
  confirmation, and a repeated yes doesn't.
- If only some of a no's sites had a yes, it makes two entries, with the same author and time.
  "Withdrew" is listed above, with the note and the count of shelters cut off. "Said no to" names
  the others, including any that were withdrawn already. Every other answer makes one entry.
- Entries that an earlier release saved stay as they are, so an old "Withdrew" may name a site that
  never had a yes.
- An owner's figure supposes a yes for all of their sites, except any they've refused or withdrawn.
  A site that any volunteer adds puts its owner back among the undecided, and changes no answer.
- Owners with the same figure are ranked by name. Those who would connect nothing are listed last.
- The Network screen shows the first five groups, offers the first 20, and says if there are more,
  or none. An owner's page shows the first five that they're in, from the whole ranking.
- A group lists its members by name, each with their volunteer, and marks one who isn't undecided
  "Said yes". Names are in the ranking's order, which ignores capitals and puts Farm 2 before Farm 10.
- A shelter that needs several agreements names the smallest group that would connect it, and of
  those the highest ranked. If none would, it names the owners on a shortest open route, in that
  route's order, and says that more than three are needed.
- If there are too many groups to work out, the screens say so in their place, and such a shelter
  names that route's owners without "more than three". An owner who isn't open is still in no group.
- Anyone can add open owners to the diagram's plan, or take owners out, with no limit. The plan is
  in the page's address, and isn't saved. A repeated owner counts once, a removed one is ignored,
  and with nobody left the diagram shows today.
- An owner who stops being open stays in a plan until they're taken out. They add nothing, and are
  marked "no open site".
- A plan can start from today, or from any preview but a withdrawal's. If it starts from a
  confirmation's, adding someone supposes a yes for the first owner's other open sites too.
- Choosing a preview brings the diagram's heading and plan into view.
- The diagram offers everyone "Visit sheet" while it shows a plan of yeses, and at no other time.
  The plan is in the sheet's address, and nothing is saved. With nobody left, there's nobody to visit.
- A sheet names its owners and the shelters that they'd connect. Each owner's entry, in order of name,
  has their volunteer, their contact details that aren't blank, their open sites by name with address
  and answer, and their latest note, even if newer entries have none.
- A sheet gives a note's date in the network's time zone, so that it's the same for every reader.
- To a volunteer who isn't assigned to an owner, the entry has no contact details or note, and doesn't
  say whether there are any.
- A printed sheet has no menus or buttons, and doesn't split an entry that fits on a page.
- No place, owner or person can be given a name that another of their kind has, ignoring capitals,
  spacing and characters that don't show. Something has to show. A name that's saved can stay.
- In that check ', ’ and ‘ are the same character. A name keeps the apostrophe that was typed.
- A coordinator's correction keeps the tests and answers. Corrections aren't logged.
- A correction's form says what's locked, or tells a coordinator what will stay. If a lock comes
  while it's open, what was typed stays, and is refused until it's put back.
- An address that's only spaces counts as blank. A change of capitals or spacing is still a change.
- Removing a place removes all of its tests, earlier ones too.
- An owner can be removed once they have no sites.
- There can be several coordinators.
- An invitation belongs to whoever sent it last, and People says who that is until it's accepted.
- Disabling or demoting a coordinator cancels their invitations that haven't been accepted, and
  enabling or promoting them brings none back. If they have any, the question before disabling says
  so. A demotion asks no question.
- Disabling someone, or canceling their invitation, leaves their owners unassigned.
- People can change their own name. A coordinator who's added by ADMIN_EMAIL starts as
  "Coordinator", with a number if that's taken.
