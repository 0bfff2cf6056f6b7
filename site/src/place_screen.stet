// One place: headquarters, a shelter or a site.
import calls
import icons { Icon }
import locale
import router
import widgets/dialog
import ../../src/directory { PlacePage, Site }
import ../../src/places { Profile }
import ../../src/links { ListedLink }
import ../../src/named { Named }
import ./diagram_panel { PreviewLink }
import ./layout { Shell }
import ./outlook_text { ConnectionBadge, OutlookText }
import ./parts { PlaceLinks, ResultBadge, StageBadge }
import ./test_form { RemoveTestButton, TestDialog }
import ./place_forms { PlaceEditor }

view PlaceScreen(id: Text) at "/places/{id}" in Shell {
  live page = await Server.directory.page(id)
  live tests = await Server.links.list(id)
  live details = @page.profile.details
  var is_editing = false

  <title>{@details.name}</title>
  <header>
    <hgroup>
      <h1>{@details.name}</h1>
      <p>{describe(@page)}</p>
    </hgroup>
    if @page.may_edit {
      <button on.click={@is_editing = true}><Icon name={icons.pencil}/>"Edit"</button>
    }
    if @page.may_remove { <RemoveButton profile={@page.profile}/> }
  </header>
  <div class="with-aside">
    <div class="stack roomy">
      match @page.part {
        :shelter(outlook) => <div id="status" class="callout">
          <ConnectionBadge is_connected={outlook is :connected(_)}/>
          <p><OutlookText outlook={outlook}/></p>
        </div>
        :site(site) => <SiteStatus site={site}/>
        :headquarters => {}
      }
      <Tests place={Named { id, name: @details.name }} tests={@tests}/>
    </div>
    <aside class="panel">
      <h2>"Notes"</h2>
      if @details.notes.is_blank() {
        <p class="muted">"Nothing has been noted yet."</p>
      } else {
        <p class="notes">{@details.notes}</p>
      }
    </aside>
  </div>
  if @is_editing {
    <PlaceEditor page={@page} on.close={@is_editing = false}/>
  }
}

fn describe(page: PlacePage) -> Text {
  kind = match page.profile.kind {
    :headquarters => "Headquarters"
    :shelter => "Shelter"
    :site(_, _) => "Site"
  }

  address = page.profile.details.address
  if address.is_blank() { kind } else { "{kind} at {address}" }
}

view SiteStatus(site: Site) {
  <div id="status" class="callout">
    <StageBadge stage={site.stage}/>
    <p>
      "Owned by " <a href="/owners/{site.owner.id}">{site.owner.name}</a> "."
      if not site.dependents.is_empty() {
        " A withdrawal would cut off " <PlaceLinks places={site.dependents}/> "."
      } else if site.stage is :confirmed {
        " No shelter depends on it alone."
      }
    </p>
    if site.stage is :confirmed { <PreviewLink preview={:withdrawal} id={site.id}/> }
  </div>
}

view Tests(place: Named, tests: [ListedLink]) {
  var is_recording = false

  <section id="tests" class="panel">
    <header>
      <h2>"Tested with"</h2>
      <button class="small" on.click={@is_recording = true}>
        <Icon name={icons.plus}/>"Record a test"
      </button>
    </header>
    if tests.is_empty() { <p class="muted">"No test has been recorded here yet."</p> }
    <ul class="list">
      for listed in tests key (listed.link.from.id, listed.link.to.id) {
        link = listed.link
        <li>
          <div>
            <PlaceLinks places={[if link.from.id == place.id { link.to } else { link.from }]}/>
            <small>
              "{locale.date(link.tested_on)}, by {link.recorder}"
              if not link.note.is_blank() { ". {link.note}" }
            </small>
          </div>
          <ResultBadge worked={link.worked}/>
          if listed.may_remove { <RemoveTestButton link={link}/> }
        </li>
      }
    </ul>
  </section>
  if @is_recording {
    <TestDialog from={place} on.close={@is_recording = false}/>
  }
}

view RemoveButton(profile: Profile) {
  live decision = calls.deciding_on(profile)

  <button
    class="ghost"
    on.click={
      list: Href = if profile.kind is :site(owner_id, _) {
        "/owners/{owner_id}"
      } else {
        "/shelters"
      }
      question = "Remove {profile.details.name}?"
      detail = "Its tests go too, and this can't be undone."
      if await dialog.confirm(question, detail: detail, accept: "Remove it", is_destructive: true) {
        await Server.places.remove(@decision.seen)
        router.replace(list)
      }
    }
  >
    <Icon name={icons.trash}/>"Remove"
  </button>
}
