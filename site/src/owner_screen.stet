// One owner: their sites, what they've said, and how to reach them.
import calls
import icons { Icon }
import router
import widgets/dialog
import ../../src/account
import ../../src/owners { Details, Dossier, OwnerPage, Profile }
import ../../src/places
import ./answer_form { AnswerDialog }
import ./confirm_button { ConfirmButton }
import ./diagram_panel { Preview, PreviewLink }
import ./layout { Shell }
import ./leads { GroupRanking }
import ./log_list { LogList }
import ./owner_forms { AssignDialog, OwnerEditor }
import ./parts { Gain, StageBadge }
import ./place_forms { NewPlaceDialog }
import ./shown_name { PersonAvatar }

view OwnerScreen(id: Text) at "/owners/{id}" in Shell {
  live me = await Server.account.me()
  live page = await Server.owners.page(id)

  <title>{@page.profile.name}</title>
  <header>
    <hgroup><h1>{@page.profile.name}</h1><p>"Building owner"</p></hgroup>
    <AnswerButton page={@page}/>
  </header>
  <div class="with-aside">
    <div class="stack roomy">
      <Stakes page={@page}/>
      <GroupRanking
        list={@page.groups}
        empty="This owner isn't in any group."
        me={@me}
        shown={:today}
        on.preview={router.push(Preview.yes.address(value))}
      />
      <Sites page={@page}/>
      <section class="panel"><h2>"Log"</h2><LogList items={@page.log}/></section>
    </div>
    <aside class="stack">
      <ContactCard page={@page}/>
      <VolunteerCard profile={@page.profile} may_assign={@page.may_manage}/>
      if @page.dossier is some(dossier) and @page.standing.sites.is_empty() {
        <RemoveButton dossier={dossier}/>
      }
    </aside>
  </div>
}

// The dialog stays open if the owner is reassigned meanwhile, so that the refusal says why.
view AnswerButton(page: OwnerPage) {
  var is_answering = false

  if page.may_answer and not page.standing.sites.is_empty() {
    <button class="primary" on.click={@is_answering = true}>
      <Icon name={icons.message_square_plus}/>"Log an answer"
    </button>
  }
  if @is_answering {
    <AnswerDialog
      key={page.profile.id}
      owner_name={page.profile.name}
      standing={page.standing}
      on.close={@is_answering = false}
    />
  }
}

// What this owner's permission would do for the network.
view Stakes(page: OwnerPage) {
  <div id="stakes" class="stack">
    if page.standing.sites.any(site => site.stage is :agreed) {
      <div class="callout">
        <p>"Confirming their yes would connect " <Gain shelters={page.confirming_connects}/></p>
        <PreviewLink preview={:confirmation} id={page.profile.id}/>
        if page.may_manage {
          <ConfirmButton
            class="small primary"
            owner_name={page.profile.name}
            standing={page.standing}
          />
        }
      </div>
    }
    if page.yes_connects is some(shelters) {
      <div class="callout">
        <p>"Their yes alone would connect " <Gain shelters={shelters}/></p>
        <PreviewLink preview={:yes} id={page.profile.id}/>
      </div>
    }
  </div>
}

view Sites(page: OwnerPage) {
  var is_adding = false

  <section id="sites" class="panel">
    <header>
      <h2>"Sites"</h2>
      <button class="small" on.click={@is_adding = true}>
        <Icon name={icons.plus}/>"Add a site"
      </button>
    </header>
    if page.standing.sites.is_empty() {
      <p class="empty">"Add a roof or a tower of theirs that could hold a relay."</p>
    }
    <ul class="list">
      for site in page.standing.sites {
        <li>
          <div><a href="/places/{site.id}">{site.name}</a><small>{site.address}</small></div>
          <StageBadge stage={site.stage}/>
        </li>
      }
    </ul>
  </section>
  if @is_adding {
    <NewPlaceDialog
      title="New site for {page.profile.name}"
      on.add={_ = await Server.places.add_site(page.profile.id, value)}
      on.close={@is_adding = false}
    />
  }
}

view ContactCard(page: OwnerPage) {
  var is_editing = false

  <section id="contact" class="panel">
    <header>
      <h2>"Contact"</h2>
      if page.details is not none {
        <button class="small ghost" on.click={@is_editing = true}>"Edit"</button>
      }
    </header>
    if page.details is some(known) {
      <ContactLines details={known}/>
    } else {
      <p class="muted">
        "Only this owner's volunteer and the coordinators can see how to reach them."
      </p>
    }
  </section>
  if @is_editing and page.details is some(known) {
    <OwnerEditor page={page} details={known} on.close={@is_editing = false}/>
  }
}

view ContactLines(details: Details) {
  if not details.person.is_blank() {
    <p class="with-icon"><Icon name={icons.user}/>{details.person}</p>
  }
  if not details.phone.is_blank() {
    <p class="with-icon">
      <Icon name={icons.phone}/><a href="tel:{details.phone}">{details.phone}</a>
    </p>
  }
  if not details.email.is_blank() {
    <p class="with-icon">
      <Icon name={icons.mail}/><a href="mailto:{details.email}">{details.email}</a>
    </p>
  }
  if (details.person + details.phone + details.email).is_blank() {
    <p class="muted">"Nothing has been noted yet."</p>
  }
}

view VolunteerCard(profile: Profile, may_assign: Bool) {
  live decision = calls.deciding_on(profile)
  var is_assigning = false

  <section id="volunteer" class="panel">
    <header>
      <h2>"Looked after by"</h2>
      if may_assign {
        <button class="small ghost" on.click={@is_assigning = true}>"Change"</button>
      }
    </header>
    if profile.volunteer is some(volunteer) {
      <div class="with-icon">
        <PersonAvatar name={volunteer.name}/><p>{volunteer.name}</p>
      </div>
    } else {
      <p class="muted">"Nobody yet, so only a coordinator can log an answer."</p>
    }
  </section>
  if @is_assigning {
    <AssignDialog
      key={profile.id}
      profile={profile}
      on.assign={await Server.owners.assign(@decision.seen, value)}
      on.close={@is_assigning = false}
    />
  }
}

view RemoveButton(dossier: Dossier) {
  live decision = calls.deciding_on(dossier)

  <button
    class="ghost"
    on.click={
      detail = "Their contact details and their log go too, and this can't be undone."
      question = "Remove {dossier.profile.name}?"
      if await dialog.confirm(
        question,
        detail: detail,
        accept: "Remove them",
        is_destructive: true,
      ) {
        await Server.owners.remove(@decision.seen)
        router.replace("/owners")
      }
    }
  >
    <Icon name={icons.trash}/>"Remove this owner"
  </button>
}
