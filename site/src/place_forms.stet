// The dialogs that add a place and correct one.
import editing { Draft }
import ../../src/access { Locks }
import ../../src/directory { PlacePage }
import ../../src/owners
import ../../src/places { Details }
import ./forms { Field, FormButtons, FormDialog, NotesField, is_read_only }
import ./picker { Picker }

pub view NewPlaceDialog(title: Str, on.add: Details, on.close) {
  <FormDialog title={title} on.close={on.close()}>
    <form
      on.submit={
        await on.add(form)
        await on.close()
      }
    >
      <NewPlaceFields/>
      <FormButtons submit="Add" on.cancel={on.close()}/>
    </form>
  </FormDialog>
}

pub view NewSiteDialog(on.close) {
  live owners = Server.owners.names()

  <FormDialog title="New site" on.close={on.close()}>
    // allow(unchecked-edit): this only adds, and its fields start blank.
    <form
      on.submit={
        _ = await Server.places.add_site(form)
        await on.close()
      }
    >
      <Picker label="Owner" name="owner_id" noun="an owner" choices={@owners}/>
      <small class="muted">
        "If they aren't in the book yet, " <a href="/owners">"add the owner"</a> " first."
      </small>
      <NewPlaceFields/>
      <FormButtons submit="Add" on.cancel={on.close()}/>
    </form>
  </FormDialog>
}

view NewPlaceFields() {
  <Field label="Name" name="name" required autocomplete="off"/>
  <Field label="Address" name="address" autocomplete="off"/>
  <NotesField label="Notes for every volunteer" name="notes"/>
}

pub view PlaceEditor(page: PlacePage, on.close) {
  live saved = page.profile.details
  var draft = Draft.of(page.profile.details)

  <FormDialog title="Edit this place" on.close={on.close()}>
    <form
      edits={edit @draft}
      key={page.profile.id}
      on.submit={
        await Server.places.update(page.profile.id, form)
        await on.close()
      }
    >
      if page.has_test_or_yes {
        <div class="alert" role="status">{caution_for(page.locks)}</div>
      }
      <Field
        label="Name"
        value={edit @draft.name}
        readonly={is_read_only(page.locks.name, @draft.name.text(), @saved.name)}
        required
        autofocus
      />
      <Field
        label="Address"
        value={edit @draft.address}
        readonly={is_read_only(page.locks.address, @draft.address.text(), @saved.address)}
      />
      <NotesField label="Notes for every volunteer" value={edit @draft.notes}/>
      <FormButtons submit="Save" on.cancel={on.close()}/>
    </form>
  </FormDialog>
}

fn caution_for(locks: Locks) -> Text {
  if not locks.name {
    return "This place's tests and answers will stay. If it's a different building, add it as a new place."
  }

  parts = if locks.address { "name or address" } else { "name, or its address once that's saved" }
  "This place has a test or a yes, so you can't change its {parts}. Ask a coordinator."
}
