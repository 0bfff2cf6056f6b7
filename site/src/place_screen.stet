// One place: headquarters, a shelter or a site.
import calls
import icons { Icon }
import router
import widgets/dialog
import ../../src/places { PlacePage, Profile }
import ./layout { Shell }
import ./place_forms { PlaceEditor }

view PlaceScreen(id: Text) at "/places/{id}" in Shell {
  live page = await Server.places.page(id)
  live details = @page.profile.details
  var is_editing = false

  <title>{@details.name}</title>
  <header>
    <hgroup>
      <h1>{@details.name}</h1>
      <p>{describe(@page)}</p>
    </hgroup>
    if @page.may_edit {
      <button on.click={@is_editing = true}><Icon name={icons.pencil}/>"Edit"</button>
    }
    if @page.may_remove { <RemoveButton profile={@page.profile}/> }
  </header>
  if not @details.notes.is_blank() { <p class="notes">{@details.notes}</p> }
  if @is_editing {
    <PlaceEditor profile={@page.profile} on.close={@is_editing = false}/>
  }
}

fn describe(page: PlacePage) -> Text {
  kind = match page.profile.kind {
    :headquarters => "Headquarters"
    :shelter => "Shelter"
    :site(_, _) => "Site"
  }

  address = page.profile.details.address
  if address.is_blank() { kind } else { "{kind} at {address}" }
}

view RemoveButton(profile: Profile) {
  live decision = calls.deciding_on(profile)

  <button
    class="ghost"
    on.click={
      question = "Remove {profile.details.name}?"
      detail = "Its tests go too, and this can't be undone."
      if await dialog.confirm(question, detail: detail, accept: "Remove it", is_destructive: true) {
        await Server.places.remove(@decision.seen)
        router.replace("/shelters")
      }
    }
  >
    <Icon name={icons.trash}/>"Remove"
  </button>
}
