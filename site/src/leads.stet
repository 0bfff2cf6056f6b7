// The lists of owners: those to ask, alone or together, and those whose yes is waiting.
import icons { Icon }
import ../../src/account { Me }
import ../../src/network { Supposing }
import ../../src/overview { Lead }
import ../../src/owners { Profile }
import ../../src/shortlist { ListedGroup, Shortlist }
import ./confirm_button { ConfirmButton }
import ./parts

const usual_count = 5

// `shown` is what the diagram is showing, and `on.preview` is given an owner's id.
pub view Ranking(leads: [Lead], me: Me, shown: Supposing, on.preview: Text) {
  var shows_all = false
  live count = if @shows_all { leads.size } else { min(leads.size, usual_count) }

  <section id="ranking" class="panel">
    <hgroup>
      <h2>"Who to ask next"</h2>
      <p>"By the shelters that their yes alone would connect."</p>
    </hgroup>
    if leads.is_empty() { <p class="muted">"No owner is undecided."</p> }
    <ol class="leads">
      for lead in leads[..@count] key lead.owner.id {
        <LeadRow
          lead={lead}
          me={me}
          is_shown={shown == :yes_from([lead.owner.id])}
          on.preview={on.preview(lead.owner.id)}
        />
      }
    </ol>
    if leads.size > usual_count {
      <button class="small" on.click={@shows_all = not @shows_all}>
        if @shows_all { "Show fewer" } else { "Show all {leads.size}" }
      </button>
    }
  </section>
}

pub view ToConfirm(leads: [Lead], me: Me, shown: Supposing, on.preview: Text) {
  if not leads.is_empty() {
    <section id="to-confirm" class="panel">
      <hgroup><h2>"Said yes"</h2><p>"These count once a coordinator confirms them."</p></hgroup>
      <ol class="leads">
        for lead in leads key lead.owner.id {
          <LeadRow
            lead={lead}
            me={me}
            is_shown={shown == :confirmed(lead.owner.id)}
            on.preview={on.preview(lead.owner.id)}
          >
            if me.is_coordinator {
              <ConfirmButton
                class="small primary"
                owner_name={lead.owner.name}
                standing={lead.standing}
              />
            }
          </LeadRow>
        }
      </ol>
    </section>
  }
}

// `empty` says that there are none, and `on.preview` is given the ids of a group's members.
pub view GroupRanking(
  list: Shortlist,
  empty: Str,
  me: Me,
  shown: Supposing,
  on.preview: List<Text>,
) {
  <section id="groups" class="panel">
    <hgroup>
      <h2>"Who to ask together"</h2>
      <p>"Groups of two or three, by the shelters they'd connect per owner."</p>
    </hgroup>
    match list {
      :too_many => <p class="muted">"This book has too many possible groups to work out."</p>
      :first([], _) => <p class="muted">{empty}</p>
      :first(groups, has_more) => <GroupList
        groups={groups}
        has_more={has_more}
        me={me}
        shown={shown}
        on.preview={on.preview(value)}
      />
    }
  </section>
}

view GroupList(
  groups: [ListedGroup],
  has_more: Bool,
  me: Me,
  shown: Supposing,
  on.preview: List<Text>,
) {
  var shows_all = false
  live count = if @shows_all { groups.size } else { min(groups.size, usual_count) }

  <ol class="leads">
    for group in groups[..@count] key member_ids(group) {
      <GroupRow
        group={group}
        me={me}
        is_shown={shown is :yes_from(ids) and Set.of(ids) == Set.of(member_ids(group))}
        on.preview={on.preview(member_ids(group))}
      />
    }
  </ol>
  if has_more {
    <p class="muted">"There are more than {groups.size} groups."</p>
  }
  if groups.size > usual_count {
    <button class="small" on.click={@shows_all = not @shows_all}>
      if @shows_all {
        "Show fewer groups"
      } else if has_more {
        "Show the first {groups.size} groups"
      } else {
        "Show all {groups.size} groups"
      }
    </button>
  }
}

view LeadRow(lead: Lead, me: Me, is_shown: Bool, on.preview, children: view()) {
  live gain = lead.shelters.size

  <li class.shown={is_shown}>
    <span class="gain" class.nothing={@gain == 0}>
      if @gain > 0 { "+{@gain}" } else { "0" }
    </span>
    <div>
      <a class="title" href="/owners/{lead.owner.id}">{lead.owner.name}</a>
      <small class="reach">
        if @gain == 0 {
          "Connects nothing alone"
        } else {
          "{lead.shelters.map(it => it.name).join(", ")}"
        }
      </small>
      <small class="muted who">{caretaker(lead.owner, me)}</small>
    </div>
    children()
    <PreviewButton subject={lead.owner.name} is_shown={is_shown} on.preview={on.preview()}/>
  </li>
}

view GroupRow(group: ListedGroup, me: Me, is_shown: Bool, on.preview) {
  live names = parts.all_of(group.members.map(it => it.profile.name))

  <li class.shown={is_shown}>
    <span class="gain">"+{group.shelters.size}"</span>
    <div>
      for member in group.members key member.profile.id {
        <div class="member">
          <a class="title" href="/owners/{member.profile.id}">{member.profile.name}</a>
          if member.has_said_yes { <span class="badge primary">"Said yes"</span> }
          <small class="muted who">{caretaker(member.profile, me)}</small>
        </div>
      }
      <small class="reach">{group.shelters.map(it => it.name).join(", ")}</small>
    </div>
    <PreviewButton subject={@names} is_shown={is_shown} on.preview={on.preview()}/>
  </li>
}

view PreviewButton(subject: Str, is_shown: Bool, on.preview) {
  <button
    class="ghost icon"
    aria-label="Show {subject} on the diagram"
    data-tip="Show on the diagram"
    aria-pressed={is_shown}
    on.click={on.preview()}
  >
    <Icon name={icons.eye}/>
  </button>
}

fn member_ids(group: ListedGroup) -> List<Text> { group.members.map(it => it.profile.id) }

fn caretaker(owner: Profile, me: Me) -> Text {
  volunteer = owner.volunteer else return "Unassigned"
  if volunteer.id == me.id { "Assigned to you" } else { "Assigned to {volunteer.name}" }
}
