// The dialogs that add a place and correct one.
import editing { Draft }
import ../../src/places { Details, Profile }
import ./forms { Field, FormButtons, FormDialog, NotesField }

pub view NewPlaceDialog(title: Str, on.add: Details, on.close) {
  <FormDialog title={title} on.close={on.close()}>
    <form
      on.submit={
        await on.add(form)
        await on.close()
      }
    >
      <Field label="Name" name="name" required autofocus autocomplete="off"/>
      <Field label="Address" name="address" autocomplete="off"/>
      <NotesField label="Notes for every volunteer" name="notes"/>
      <FormButtons submit="Add" on.cancel={on.close()}/>
    </form>
  </FormDialog>
}

pub view PlaceEditor(profile: Profile, on.close) {
  var draft = Draft.of(profile.details)

  <FormDialog title="Edit this place" on.close={on.close()}>
    <form
      edits={edit @draft}
      key={profile.id}
      on.submit={
        await Server.places.update(profile.id, form)
        await on.close()
      }
    >
      <Field label="Name" value={edit @draft.name} required autofocus/>
      <Field label="Address" value={edit @draft.address}/>
      <NotesField label="Notes for every volunteer" value={edit @draft.notes}/>
      <FormButtons submit="Save" on.cancel={on.close()}/>
    </form>
  </FormDialog>
}
