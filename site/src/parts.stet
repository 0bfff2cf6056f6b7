// Small pieces that several screens draw.
import ../../share/stages { Stage }
import ../../src/named { Named }
import ./shown_name { ShownName }

pub view StageBadge(stage: Stage) {
  <span class="badge {tone_of(stage)}">{stage.label}</span>
}

table tone_of(stage: Stage) -> Literal {
  :not_asked              => ""
  :considering            => "warning"
  :agreed                 => "primary"
  :confirmed              => "success"
  :declined or :withdrawn => "danger"
}

pub view ResultBadge(worked: Bool) {
  if worked {
    <span class="badge success">"Worked"</span>
  } else {
    <span class="badge danger">"Failed"</span>
  }
}

// The first cell in a table of places.
pub view PlaceCell(id: Str, name: ShownName, address: Str) {
  <div class="place-cell">
    <a href="/places/{id}">{name.text}</a><small class="muted">{address}</small>
  </div>
}

// Links to places, with commas between them.
pub view PlaceLinks(places: [Named]) {
  for i, place in places {
    if i > 0 { ", " }
    <a href="/places/{place.id}">{place.name}</a>
  }
}

// Ends a sentence such as "Their yes would connect".
pub view Gain(shelters: [Named]) {
  if shelters.is_empty() {
    "no more shelters for now."
  } else {
    <strong>{shelters.size.with_noun("more shelter", "more shelters")}</strong>
    ": " <PlaceLinks places={shelters}/> "."
  }
}

pub fn shelters(count: Int) -> Text { count.with_noun("shelter", "shelters") }

// Such as "Abbey, Bank and Co-op".
pub fn all_of(names: [Text]) -> Text {
  if names.size <= 2 { return names.join(" and ") }
  "{names[..names.size - 1].join(", ")} and {names[names.size - 1]}"
}
