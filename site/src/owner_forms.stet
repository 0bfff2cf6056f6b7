// The dialogs that add an owner, correct one, and assign one to a volunteer.
import editing { Draft }
import router
import ../../src/owners { Details, OwnerPage, Profile }
import ../../src/people
import ./forms { Field, FormButtons, FormDialog, is_read_only }

pub view NewOwnerDialog(on.close) {
  var draft = Draft<Details>.blank()

  <FormDialog title="New owner" on.close={on.close()}>
    <form
      edits={edit @draft}
      key={1}
      on.submit={
        id = await Server.owners.add(form)
        router.push("/owners/{id}")
      }
    >
      <Field label="Name" value={edit @draft.name} required autofocus autocomplete="off"/>
      <ContactFields owner={edit @draft}/>
      <FormButtons submit="Add" on.cancel={on.close()}/>
    </form>
  </FormDialog>
}

pub view OwnerEditor(page: OwnerPage, details: Details, on.close) {
  var draft = Draft.of(details)

  <FormDialog title="Edit this owner" on.close={on.close()}>
    <form
      edits={edit @draft}
      key={page.profile.id}
      on.submit={
        await Server.owners.update(page.profile.id, form)
        await on.close()
      }
    >
      if page.has_yes {
        <div class="alert" role="status">{caution_for(page.is_name_locked)}</div>
      }
      <Field
        label="Name"
        value={edit @draft.name}
        readonly={is_read_only(page.is_name_locked, @draft.name.text(), details.name)}
        required
        autofocus
        autocomplete="off"
      />
      <ContactFields owner={edit @draft}/>
      <FormButtons submit="Save" on.cancel={on.close()}/>
    </form>
  </FormDialog>
}

fn caution_for(is_name_locked: Bool) -> Str {
  if is_name_locked {
    "This owner has said yes, so you can't change their name. Ask a coordinator."
  } else {
    "This owner's answers and their sites' tests will stay. If it's a different owner, add them as a new one."
  }
}

view ContactFields(edit owner: Draft<Details>) {
  <p class="muted">"Only this owner's volunteer and the coordinators can see the rest."</p>
  <Field label="Person to speak to" value={edit @owner.person} autocomplete="off"/>
  <Field label="Phone" type="tel" value={edit @owner.phone} autocomplete="off"/>
  <Field label="Email" type="email" value={edit @owner.email} autocomplete="off"/>
}

pub view AssignDialog(profile: Profile, on.assign: Text?, on.close) {
  live everyone = Server.people.list()
  var chosen = profile.volunteer?.id else ""

  <FormDialog title="Who looks after {profile.name}?" on.close={on.close()}>
    if @everyone is some(everyone) {
      <form
        on.submit={
          await on.assign(if @chosen.is_empty() { none } else { @chosen })
          await on.close()
        }
      >
        <label>
          "Volunteer"
          <select value={edit @chosen} autofocus>
            <option value="">"Nobody"</option>
            for person in everyone if not person.is_disabled {
              <option value={person.id}>"{person.name} ({person.email})"</option>
            }
          </select>
        </label>
        <p class="muted">
          "They can log this owner's answers, and read the contact details and notes."
        </p>
        <FormButtons submit="Assign" on.cancel={on.close()}/>
      </form>
    } else {
      <p class="muted">"Loading…"</p>
    }
  </FormDialog>
}
