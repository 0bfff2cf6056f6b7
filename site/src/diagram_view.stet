// Draws the network. Sizes are in ems, and the style sheet scales the picture so that it fits.
import icons { Icon }
import extra/zoomable { Zoom, Zoomable }
import ../../src/diagram { Diagram, Edge, Node }
import ./placement { Spot }
import ./shown_name { ShownName }

const node_width = 11.5
const column_width = 15.0
const row_height = 4.6
const margin = 1.5
const room_for_buttons = 3.0
const phone_width = 34.0

// The diagram has to have at least one place.
pub view NetworkPicture(diagram: Diagram) {
  live layout =
    placement.arrange(diagram.nodes.size, diagram.edges.map(edge => (edge.from, edge.to)))
  live width = F64(@layout.columns) * column_width + margin
  live height = @layout.rows * row_height + margin + room_for_buttons

  // The place under the pointer, whose links stand out from the rest.
  var pointed_id: Text? = none

  // On a phone the whole picture is too small to read, so it starts zoomed in on what matters.
  var zoom = if Window.matches_media("(max-width: 40rem)") {
    spot = focus(diagram.nodes, @layout.spots)
    x = (left_of(spot) + node_width / 2.0).clamp(phone_width / 2.0, @width - phone_width / 2.0)
    Zoom(@width / phone_width, x / @width, middle_of(spot) / @height)
  } else {
    Zoom()
  }

  <div class="fit" style.--width={@width} style.--height={@height}>
    <Zoomable label="Diagram of the network" zoom={edit @zoom} most={16.0}>
      <div class="scaled">
        <div class="picture">
          <Edges
            diagram={diagram}
            spots={@layout.spots}
            pointed_id={@pointed_id}
            viewBox="0 0 {@width} {@height}"
          />
          for i, node in diagram.nodes {
            <NodeBox
              node={node}
              spot={@layout.spots[i]}
              on.pointerenter={@pointed_id = node.id}
              on.pointerleave={@pointed_id = none}
              on.focus={@pointed_id = node.id}
              on.blur={@pointed_id = none}
            />
          }
        </div>
      </div>
    </Zoomable>
  </div>
}

// The first shelter that a preview changes, or else headquarters.
fn focus(nodes: [Node], spots: [Spot]) -> Spot {
  spots[nodes.find_where(node => node.kind is :shelter and node.signal is :gained | :lost) else 0]
}

view Edges(diagram: Diagram, spots: [Spot], pointed_id: Text?, ...svg) {
  <svg role="group" aria-label="Tested links" ...>
    for i, edge in diagram.edges key i {
      ends = [diagram.nodes[edge.from].id, diagram.nodes[edge.to].id]
      <path
        class="edge {edge.signal.name}"
        class.faded={pointed_id is some(id) and not ends.has(id)}
        d={curve(spots[edge.from], spots[edge.to])}
        role="img"
        aria-label={describe(diagram, edge)}
      />
    }
  </svg>
}

view NodeBox(node: Node, spot: Spot, ...a) {
  <a
    class="node {node.signal.name} {class_of(node)}"
    href="/places/{node.id}"
    data-tip={node.name}
    draggable="false"
    style.left="{left_of(spot)}em"
    style.top="{middle_of(spot)}em"
    style.width="{node_width}em"
    ...
  >
    match node.kind {
      :headquarters => <Icon name={icons.radio_tower}/>
      :shelter => <Icon name={icons.house}/>
      :site(_, _) => <Icon name={icons.antenna}/>
    }
    <span class="name">{node.name}</span>
    <span class="state">{state_of(node)}</span>
  </a>
}

fn class_of(node: Node) -> Literal {
  match node.kind {
    :headquarters => "headquarters"
    :shelter => "shelter"
    :site(_, stage) => if stage.is_refused() { "site refused" } else { "site" }
  }
}

fn state_of(node: Node) -> Str {
  match (node.kind, node.signal) {
    (:headquarters, _) => "Headquarters"
    (:shelter, :on) => "Connected"
    (:shelter, :off) => "Cut off"
    (:shelter, :gained) => "Would connect"
    (:shelter, :lost) => "Would be cut off"
    (_, :gained) => "Would relay"
    (_, :lost) => "Would go silent"
    (:site(_, :confirmed), :off) => "Host, out of reach"
    (:site(_, :agreed), _) => "To be confirmed"
    (:site(_, stage), _) => stage.label
  }
}

fn describe(diagram: Diagram, edge: Edge) -> Text {
  [edge.from, edge.to].map(end => ShownName(diagram.nodes[end].name).text).sorted().join(" and ")
}

fn left_of(spot: Spot) -> F64 { margin + F64(spot.column) * column_width }
fn middle_of(spot: Spot) -> F64 { margin + (spot.row + 0.5) * row_height }

// A link leaves the right side of one box for the left side of the next. Within a column, it loops
// out to the right and back.
fn curve(a: Spot, b: Spot) -> Text {
  (from, to) = if a.column <= b.column { (a, b) } else { (b, a) }
  (x1, y1, y2) = (left_of(from) + node_width, middle_of(from), middle_of(to))
  gap = column_width - node_width
  (x2, bend) = if from.column == to.column {
    (x1, x1 + gap * 0.7)
  } else {
    (x1 + gap, x1 + gap / 2.0)
  }

  "M {x1} {y1} C {bend} {y1} {bend} {y2} {x2} {y2}"
}
