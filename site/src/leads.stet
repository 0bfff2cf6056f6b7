// The overview's two lists of owners: those to ask, and those whose yes is waiting.
import ../../src/account { Me }
import ../../src/overview { Lead }
import ./confirm_button { ConfirmButton }

pub view Ranking(leads: [Lead], me: Me) {
  <section id="ranking" class="panel">
    <hgroup>
      <h2>"Who to ask next"</h2>
      <p>"By the shelters that their yes alone would connect."</p>
    </hgroup>
    if leads.is_empty() { <p class="muted">"No owner is undecided."</p> }
    <ol class="leads">
      for lead in leads key lead.owner.id { <LeadRow lead={lead} me={me}/> }
    </ol>
  </section>
}

pub view ToConfirm(leads: [Lead], me: Me) {
  if not leads.is_empty() {
    <section id="to-confirm" class="panel">
      <hgroup><h2>"Said yes"</h2><p>"These count once a coordinator confirms them."</p></hgroup>
      <ol class="leads">
        for lead in leads key lead.owner.id {
          <LeadRow lead={lead} me={me}>
            if me.is_coordinator {
              <ConfirmButton
                class="small primary"
                owner_name={lead.owner.name}
                standing={lead.standing}
              />
            }
          </LeadRow>
        }
      </ol>
    </section>
  }
}

view LeadRow(lead: Lead, me: Me, children: view()) {
  live gain = lead.shelters.size

  <li>
    <span class="gain" class.nothing={@gain == 0}>
      if @gain > 0 { "+{@gain}" } else { "0" }
    </span>
    <div>
      <a class="title" href="/owners/{lead.owner.id}">{lead.owner.name}</a>
      <small class="reach">
        if @gain == 0 {
          "Connects nothing alone"
        } else {
          "{lead.shelters.map(it => it.name).join(", ")}"
        }
      </small>
      <small class="muted who">{caretaker(lead, me)}</small>
    </div>
    children()
  </li>
}

fn caretaker(lead: Lead, me: Me) -> Text {
  volunteer = lead.owner.volunteer else return "Unassigned"
  if volunteer.id == me.id { "Assigned to you" } else { "Assigned to {volunteer.name}" }
}
