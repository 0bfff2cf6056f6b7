// The dialogs that add a place.
import ../../src/places { Details }
import ./forms { Field, FormButtons, FormDialog, NotesField }

pub view NewPlaceDialog(title: Str, on.add: Details, on.close) {
  <FormDialog title={title} on.close={on.close()}>
    <form
      on.submit={
        await on.add(form)
        await on.close()
      }
    >
      <Field label="Name" name="name" required autofocus autocomplete="off"/>
      <Field label="Address" name="address" autocomplete="off"/>
      <NotesField label="Notes for every volunteer" name="notes"/>
      <FormButtons submit="Add" on.cancel={on.close()}/>
    </form>
  </FormDialog>
}
