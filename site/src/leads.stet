// The overview's two lists of owners: those to ask, and those whose yes is waiting.
import icons { Icon }
import ../../src/account { Me }
import ../../src/network { Supposing }
import ../../src/overview { Lead }
import ./confirm_button { ConfirmButton }

const usual_count = 5

// `shown` is what the diagram is showing, and `on.preview` is given an owner's id.
pub view Ranking(leads: [Lead], me: Me, shown: Supposing, on.preview: Text) {
  var shows_all = false
  live count = if @shows_all { leads.size } else { min(leads.size, usual_count) }

  <section id="ranking" class="panel">
    <hgroup>
      <h2>"Who to ask next"</h2>
      <p>"By the shelters that their yes alone would connect."</p>
    </hgroup>
    if leads.is_empty() { <p class="muted">"No owner is undecided."</p> }
    <ol class="leads">
      for lead in leads[..@count] key lead.owner.id {
        <LeadRow
          lead={lead}
          me={me}
          is_shown={shown == :yes_from([lead.owner.id])}
          on.preview={on.preview(lead.owner.id)}
        />
      }
    </ol>
    if leads.size > usual_count {
      <button class="small" on.click={@shows_all = not @shows_all}>
        if @shows_all { "Show fewer" } else { "Show all {leads.size}" }
      </button>
    }
  </section>
}

pub view ToConfirm(leads: [Lead], me: Me, shown: Supposing, on.preview: Text) {
  if not leads.is_empty() {
    <section id="to-confirm" class="panel">
      <hgroup><h2>"Said yes"</h2><p>"These count once a coordinator confirms them."</p></hgroup>
      <ol class="leads">
        for lead in leads key lead.owner.id {
          <LeadRow
            lead={lead}
            me={me}
            is_shown={shown == :confirmed(lead.owner.id)}
            on.preview={on.preview(lead.owner.id)}
          >
            if me.is_coordinator {
              <ConfirmButton
                class="small primary"
                owner_name={lead.owner.name}
                standing={lead.standing}
              />
            }
          </LeadRow>
        }
      </ol>
    </section>
  }
}

view LeadRow(lead: Lead, me: Me, is_shown: Bool, on.preview, children: view()) {
  live gain = lead.shelters.size

  <li class.shown={is_shown}>
    <span class="gain" class.nothing={@gain == 0}>
      if @gain > 0 { "+{@gain}" } else { "0" }
    </span>
    <div>
      <a class="title" href="/owners/{lead.owner.id}">{lead.owner.name}</a>
      <small class="reach">
        if @gain == 0 {
          "Connects nothing alone"
        } else {
          "{lead.shelters.map(it => it.name).join(", ")}"
        }
      </small>
      <small class="muted who">{caretaker(lead, me)}</small>
    </div>
    children()
    <button
      class="ghost icon"
      aria-label="Show {lead.owner.name} on the diagram"
      data-tip="Show on the diagram"
      aria-pressed={is_shown}
      on.click={on.preview()}
    >
      <Icon name={icons.eye}/>
    </button>
  </li>
}

fn caretaker(lead: Lead, me: Me) -> Text {
  volunteer = lead.owner.volunteer else return "Unassigned"
  if volunteer.id == me.id { "Assigned to you" } else { "Assigned to {volunteer.name}" }
}
