// The dialogs that add an owner, correct one, and assign one to a volunteer.
import editing { Draft }
import router
import ../../src/owners { Details, Profile }
import ../../src/people
import ./forms { Field, FormButtons, FormDialog }

pub view NewOwnerDialog(on.close) {
  var draft = Draft<Details>.blank()

  <FormDialog title="New owner" on.close={on.close()}>
    <form
      edits={edit @draft}
      key={1}
      on.submit={
        id = await Server.owners.add(form)
        router.push("/owners/{id}")
      }
    >
      <OwnerFields owner={edit @draft}/>
      <FormButtons submit="Add" on.cancel={on.close()}/>
    </form>
  </FormDialog>
}

pub view OwnerEditor(id: Text, details: Details, on.close) {
  var draft = Draft.of(details)

  <FormDialog title="Edit this owner" on.close={on.close()}>
    <form
      edits={edit @draft}
      key={id}
      on.submit={
        await Server.owners.update(id, form)
        await on.close()
      }
    >
      <OwnerFields owner={edit @draft}/>
      <FormButtons submit="Save" on.cancel={on.close()}/>
    </form>
  </FormDialog>
}

view OwnerFields(edit owner: Draft<Details>) {
  <Field label="Name" value={edit @owner.name} required autofocus autocomplete="off"/>
  <p class="muted">"Only this owner's volunteer and the coordinators can see the rest."</p>
  <Field label="Person to speak to" value={edit @owner.person} autocomplete="off"/>
  <Field label="Phone" type="tel" value={edit @owner.phone} autocomplete="off"/>
  <Field label="Email" type="email" value={edit @owner.email} autocomplete="off"/>
}

pub view AssignDialog(profile: Profile, on.assign: Text?, on.close) {
  live everyone = Server.people.list()
  var chosen = profile.volunteer?.id else ""

  <FormDialog title="Who looks after {profile.name}?" on.close={on.close()}>
    if @everyone is some(everyone) {
      <form
        on.submit={
          await on.assign(if @chosen.is_empty() { none } else { @chosen })
          await on.close()
        }
      >
        <label>
          "Volunteer"
          <select value={edit @chosen} autofocus>
            <option value="">"Nobody"</option>
            for person in everyone if not person.is_disabled {
              <option value={person.id}>"{person.name} ({person.email})"</option>
            }
          </select>
        </label>
        <p class="muted">
          "They can log this owner's answers, and read the contact details and notes."
        </p>
        <FormButtons submit="Assign" on.cancel={on.close()}/>
      </form>
    } else {
      <p class="muted">"Loading…"</p>
    }
  </FormDialog>
}
