// What a new book still needs before it can say anything. It goes once all four are done.
import icons { Icon }
import ../../src/overview { Overview }
import ../../src/places
import ./place_forms { NewPlaceDialog }

pub view FirstSteps(overview: Overview, is_coordinator: Bool) {
  live has_headquarters = overview.headquarters is not none
  live counts = [overview.shelter_count, overview.site_count, overview.link_count]
  var is_setting_up = false

  if not @has_headquarters or @counts.has(0) {
    <ol id="first-steps" class="first-steps">
      <Step title="Set up headquarters" is_done={@has_headquarters}>
        if is_coordinator {
          <button class="primary small" on.click={@is_setting_up = true}>
            "Name headquarters"
          </button>
        } else {
          <p class="muted">"A coordinator has to do this."</p>
        }
      </Step>
      <Step title="List the shelters" is_done={overview.shelter_count > 0}>
        <a class="button small" href="/shelters">"Go to Shelters"</a>
      </Step>
      <Step title="Add owners and their sites" is_done={overview.site_count > 0}>
        <a class="button small" href="/owners">"Go to Owners"</a>
      </Step>
      <Step title="Record which pairs can talk" is_done={overview.link_count > 0}>
        <a class="button small" href="/links">"Go to Links"</a>
      </Step>
    </ol>
  }
  if @is_setting_up {
    <NewPlaceDialog
      title="Headquarters"
      on.add={await Server.places.add_headquarters(value)}
      on.close={@is_setting_up = false}
    />
  }
}

view Step(title: Str, is_done: Bool, children: view()) {
  <li class="panel">
    <h2>{title}</h2>
    if is_done {
      <p class="success with-icon"><Icon name={icons.check}/>"Done"</p>
    } else {
      children()
    }
  </li>
}
