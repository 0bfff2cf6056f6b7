// The diagram with its heading and its key, and the previews that it can show.
import icons { Icon }
import ../../src/diagram { Diagram, Signal }
import ../../src/network { Supposing }
import ./diagram_view { NetworkPicture }
import ./parts

// The address has one of these, and the ids of the owners or the site that it's about.
pub type Preview = off | yes | confirmation | withdrawal

pub fn Preview.of(self, ids: [Text]) -> Supposing {
  id = ids.first() else return :today
  match self {
    :off => :today
    :yes => :yes_from(ids)
    :confirmation => :confirmed(id)
    :withdrawal => :withdrawn(id)
  }
}

pub fn Preview.address(self, ids: [Text]) -> Href {
  query = ids.map(id => "&of={id}").join("")
  Href.on_this_site("/?preview={@name}{query}#diagram") else panic("an id is safe in an address")
}

fn sheet_address(ids: [Text]) -> Href {
  query = ids.map(id => "of={id}").join("&")
  Href.on_this_site("/sheet?{query}") else panic("an id is safe in an address")
}

pub view PreviewLink(preview: Preview, id: Str) {
  <a class="button small" href={preview.address([id])}>
    <Icon name={icons.eye}/>"See it on the diagram"
  </a>
}

// `children` goes above the picture.
pub view DiagramPanel(diagram: Diagram, on.end_preview, children: view()) {
  <section id="diagram" class="panel" class.previewing={not diagram.subjects.is_empty()}>
    <header id="diagram-top">
      <h2 aria-live="polite">{heading(diagram)}</h2>
      if not diagram.subjects.is_empty() {
        <div class="row">
          if diagram.supposing is :yes_from(_) {
            <a class="button small" href={sheet_address(diagram.subjects.map(it => it.id))}>
              <Icon name={icons.clipboard_list}/>"Visit sheet"
            </a>
          }
          <button class="small" on.click={on.end_preview()}>"Back to today"</button>
        </div>
      }
    </header>
    children()
    if diagram.nodes.is_empty() {
      <p class="empty">"Headquarters, shelters and sites are drawn here as they're added."</p>
    } else {
      <NetworkPicture key={diagram.supposing} diagram={diagram}/>
      <ul class="key">
        <li class="on">"Carries messages"</li>
        <li class="off">"Tested, but not in use"</li>
        if diagram.edges.any(edge => edge.signal is :gained) {
          <li class="gained">"Would open"</li>
        }
        if diagram.edges.any(edge => edge.signal is :lost) { <li class="lost">"Would go"</li> }
      </ul>
    }
  </section>
}

fn heading(diagram: Diagram) -> Text {
  if diagram.subjects.is_empty() { return "The network today" }
  name = parts.all_of(diagram.subjects.map(it => it.name))
  says = if diagram.subjects.size == 1 { "says" } else { "say" }
  match diagram.supposing {
    :withdrawn(_) => "If {name} is withdrawn: {shelters_that(diagram, :lost)} cut off"
    :confirmed(_) => "If {name} is confirmed: {shelters_that(diagram, :gained)} gained"
    else => "If {name} {says} yes: {shelters_that(diagram, :gained)} gained"
  }
}

fn shelters_that(diagram: Diagram, signal: Signal) -> Text {
  parts.shelters(diagram.nodes.count(node => node.kind is :shelter and node.signal == signal))
}
