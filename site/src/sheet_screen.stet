// The sheet to print and take on visits, for the plan that's in its address.
import icons { Icon }
import locale
import ../../src/sheet { Confidential, DatedNote, Visit }
import ./layout { Shell }
import ./parts { Gain, StageBadge }

view SheetScreen(of: List<Text> = []) at "/sheet" in Shell {
  live sheet = await Server.sheet.get(of)
  live names = parts.all_of(@sheet.visits.map(it => it.owner.name))

  <title>"Visit sheet"</title>
  <header id="sheet">
    <h1>"Visit sheet"</h1>
    if not @sheet.visits.is_empty() {
      <button class="primary" on.click={Window.print()}><Icon name={icons.printer}/>"Print"</button>
    }
  </header>
  if @sheet.visits.is_empty() {
    <p class="empty">"There's nobody to visit."</p>
  } else {
    <p id="outcome">"A yes from {@names} would connect " <Gain shelters={@sheet.shelters}/></p>
    <div>
      for visit in @sheet.visits key visit.owner.id { <Entry visit={visit}/> }
    </div>
  }
}

view Entry(visit: Visit) {
  <article class="visit panel">
    <h2><a class="title" href="/owners/{visit.owner.id}">{visit.owner.name}</a></h2>
    <dl>
      <dt>"Volunteer"</dt>
      <dd>{visit.owner.volunteer?.name else "Unassigned"}</dd>
      if visit.confidential is some(known) { <ContactLines contact={known}/> }
      <dt>"Open sites"</dt>
      if visit.sites.is_empty() { <dd class="muted">"no open site"</dd> }
      for site in visit.sites {
        <dd>
          <strong>{site.name}</strong>
          if not site.address.is_blank() { ", {site.address}" }
          " " <StageBadge stage={site.stage}/>
        </dd>
      }
      if visit.confidential is some(known) { <NoteLines note={known.latest_note}/> }
    </dl>
    if visit.confidential is none {
      <p class="muted">
        "Only this owner's volunteer and the coordinators can see their contact details and notes."
      </p>
    }
  </article>
}

view ContactLines(contact: Confidential) {
  if not contact.person.is_blank() { <dt>"Contact"</dt><dd>{contact.person}</dd> }
  if not contact.phone.is_blank() {
    <dt>"Phone"</dt>
    <dd><a href="tel:{contact.phone}">{contact.phone}</a></dd>
  }
  if not contact.email.is_blank() {
    <dt>"Email"</dt>
    <dd><a href="mailto:{contact.email}">{contact.email}</a></dd>
  }
}

view NoteLines(note: DatedNote?) {
  <dt>"Latest note"</dt>
  if note is some(latest) {
    // These share a row, or Chromium prints one over the other when a note runs on to another page.
    <dd>
      <div class="notes">{latest.text}</div>
      <small class="muted">"{latest.author}, {locale.date(latest.date)}"</small>
    </dd>
  } else {
    <dd class="muted">"No notes yet"</dd>
  }
}
