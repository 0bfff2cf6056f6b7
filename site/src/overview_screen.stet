// The first screen: how much of the network is connected, and whom to ask next.
import ../../src/account
import ../../src/diagram
import ../../src/outlook { Shelter }
import ../../src/overview { Overview }
import ../../src/owners
import ./diagram_panel { DiagramPanel, Preview }
import ./first_steps { FirstSteps }
import ./layout { Shell }
import ./leads { GroupRanking, Ranking, ToConfirm }
import ./log_list { LogList }
import ./outlook_text { OutlookText }
import ./parts
import ./plan_picker { PlanPicker }

view OverviewScreen(edit preview: Preview = :off, edit of: List<Text> = []) at "/" in Shell {
  live me = await Server.account.me()
  live overview = await Server.overview.get()
  live diagram = await Server.diagram.get(@preview.of(@of))
  live everyone = await Server.owners.names()
  live open_ids = Set.of((@overview.undecided + @overview.to_confirm).map(lead => lead.owner.id))

  fn show(chosen: Preview, ids: List<Text>) {
    (@preview, @of) = (if ids.is_empty() { :off } else { chosen }, ids)
  }

  // Choosing the preview that's showing ends it.
  fn toggle(chosen: Preview, ids: List<Text>) {
    is_showing = chosen == @preview and Set.of(ids) == Set.of(@of)
    show(chosen, if is_showing { [] } else { ids })
    Window.scroll_into_view("diagram")

    // A diagram that's taller than the window counts as in view even if its top isn't.
    Window.scroll_into_view("diagram-top")
  }

  <title>"The network"</title>
  <Headline overview={@overview}/>
  <FirstSteps overview={@overview} is_coordinator={@me.is_coordinator}/>
  <div class="board">
    <div class="stack roomy">
      <Ranking
        leads={@overview.undecided}
        me={@me}
        shown={@diagram.supposing}
        on.preview={toggle(:yes, [value])}
      />
      <GroupRanking
        list={@overview.groups}
        empty="There are no groups to ask."
        me={@me}
        shown={@diagram.supposing}
        on.preview={toggle(:yes, value)}
      />
      <ToConfirm
        leads={@overview.to_confirm}
        me={@me}
        shown={@diagram.supposing}
        on.preview={toggle(:confirmation, [value])}
      />
    </div>
    <DiagramPanel diagram={@diagram} on.end_preview={toggle(:off, [])}>
      is_today = @diagram.subjects.is_empty()
      if not @everyone.is_empty() and (is_today or @preview is not :withdrawal) {
        <PlanPicker
          everyone={@everyone}
          open_ids={@open_ids}
          plan={if @preview is :yes | :confirmation { @of } else { [] }}
          on.change={show(:yes, value)}
        />
      }
    </DiagramPanel>
  </div>
  <div class="halves">
    <CutOff shelters={@overview.cut_off}/>
    <section id="latest" class="panel">
      <h2>"Latest answers"</h2>
      <LogList items={@overview.latest} shows_owners={true}/>
    </section>
  </div>
}

view Headline(overview: Overview) {
  live total = overview.shelter_count

  <header class="headline">
    <div>
      <h1>
        if @total == 0 {
          "The network"
        } else {
          "{overview.connected_count} of {parts.shelters(@total)} connected"
        }
      </h1>
      if overview.headquarters is some(headquarters) {
        <p class="muted">
          "Headquarters: " <a href="/places/{headquarters.id}">{headquarters.name}</a>
        </p>
      }
      <div class="signal" aria-hidden="true">
        for i in 0..@total { <span class.on={i < overview.connected_count}></span> }
      </div>
    </div>
    <dl class="figures">
      <div><dt>"Confirmed hosts"</dt><dd>{overview.host_count}</dd></div>
      <div><dt>"Tested links"</dt><dd>{overview.link_count}</dd></div>
      <div><dt>"Undecided owners"</dt><dd>{overview.undecided.size}</dd></div>
    </dl>
  </header>
}

view CutOff(shelters: [Shelter]) {
  <section id="cut-off" class="panel">
    <h2>"Still cut off"</h2>
    if shelters.is_empty() { <p class="muted">"No shelter in the book is cut off."</p> }
    <ul class="list">
      for shelter in shelters {
        <li>
          <div>
            <a class="title" href="/places/{shelter.id}">{shelter.name}</a>
            <small><OutlookText outlook={shelter.outlook}/></small>
          </div>
        </li>
      }
    </ul>
  </section>
}
