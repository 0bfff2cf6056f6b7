// The dialogs that add a place and correct one.
import editing { Draft }
import ../../src/owners
import ../../src/places { Details, Profile }
import ./forms { Field, FormButtons, FormDialog, NotesField }
import ./picker { Picker }

pub view NewPlaceDialog(title: Str, on.add: Details, on.close) {
  <FormDialog title={title} on.close={on.close()}>
    <form
      on.submit={
        await on.add(form)
        await on.close()
      }
    >
      <NewPlaceFields/>
      <FormButtons submit="Add" on.cancel={on.close()}/>
    </form>
  </FormDialog>
}

pub view NewSiteDialog(on.close) {
  live owners = Server.owners.names()

  <FormDialog title="New site" on.close={on.close()}>
    // allow(unchecked-edit): this only adds, and its fields start blank.
    <form
      on.submit={
        _ = await Server.places.add_site(form)
        await on.close()
      }
    >
      <Picker label="Owner" name="owner_id" noun="an owner" choices={@owners}/>
      <small class="muted">
        "If they aren't in the book yet, " <a href="/owners">"add the owner"</a> " first."
      </small>
      <NewPlaceFields/>
      <FormButtons submit="Add" on.cancel={on.close()}/>
    </form>
  </FormDialog>
}

view NewPlaceFields() {
  <Field label="Name" name="name" required autocomplete="off"/>
  <Field label="Address" name="address" autocomplete="off"/>
  <NotesField label="Notes for every volunteer" name="notes"/>
}

pub view PlaceEditor(profile: Profile, on.close) {
  var draft = Draft.of(profile.details)

  <FormDialog title="Edit this place" on.close={on.close()}>
    <form
      edits={edit @draft}
      key={profile.id}
      on.submit={
        await Server.places.update(profile.id, form)
        await on.close()
      }
    >
      <Field label="Name" value={edit @draft.name} required autofocus/>
      <Field label="Address" value={edit @draft.address}/>
      <NotesField label="Notes for every volunteer" value={edit @draft.notes}/>
      <FormButtons submit="Save" on.cancel={on.close()}/>
    </form>
  </FormDialog>
}
