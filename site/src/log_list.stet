// The log of answers, on an owner's screen and on the overview.
import locale
import widgets/relative_time { RelativeTime }
import ../../src/history { LogItem }
import ../../src/rows { Event }
import ./parts

pub view LogList(items: [LogItem], shows_owners: Bool = false) {
  if items.is_empty() { <p class="muted">"No answers have been logged yet."</p> }
  <ol class="log">
    for item in items {
      <li class="log-{item.event.name}">
        <p class="what">
          if shows_owners {
            <a href="/owners/{item.owner.id}">{item.owner.name}</a> ": "
          }
          "{verb_for(item.event)} {locale.list(item.site_names)}"
        </p>
        <Effect change={item.shelter_change}/>
        if item.note is some(note) { <p class="notes">{note}</p> }
        <small class="muted">"{item.author}, " <RelativeTime at={item.at} is_past={true}/></small>
      </li>
    }
  </ol>
}

view Effect(change: Int) {
  if change > 0 {
    <p class="effect success">"Connected {parts.shelters(change)}"</p>
  }
  if change < 0 {
    <p class="effect danger">"Cut off {parts.shelters(-change)}"</p>
  }
}

table verb_for(event: Event) -> Str {
  :considering  => "Thinking about"
  :yes          => "Said yes to"
  :no           => "Said no to"
  :withdrawal   => "Withdrew"
  :confirmation => "Agreement confirmed for"
}
