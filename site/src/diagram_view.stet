// Draws the network. Sizes are in ems, and the font is scaled so that the whole picture fits.
import icons { Icon }
import extra/zoomable { Zoomable }
import ../../src/diagram { Diagram, Edge, Node }
import ./placement { Spot }

const node_width = 11.5
const column_width = 14.5
const row_height = 4.4
const margin = 1.5

pub view NetworkPicture(diagram: Diagram) {
  live layout =
    placement.arrange(diagram.nodes.size, diagram.edges.map(edge => (edge.from, edge.to)))
  live width = F64(@layout.columns) * column_width + margin
  live height = @layout.rows * row_height + 2.0 * margin

  <div class="fit">
    <Zoomable label="Diagram of the network">
      <div class="picture" style.--ems={@width} style.width="{@width}em" style.height="{@height}em">
        <svg viewBox="0 0 {@width} {@height}" role="group" aria-label="Tested links">
          for i, edge in diagram.edges key i {
            <path
              class="edge {edge.signal.name}"
              d={curve(@layout.spots[edge.from], @layout.spots[edge.to])}
              role="img"
              aria-label={describe(diagram, edge)}
            />
          }
        </svg>
        for i, node in diagram.nodes { <NodeBox node={node} spot={@layout.spots[i]}/> }
      </div>
    </Zoomable>
  </div>
}

view NodeBox(node: Node, spot: Spot) {
  <a
    class="node {node.signal.name} {class_of(node)}"
    href="/places/{node.id}"
    title={node.name}
    draggable="false"
    style.left="{left_of(spot)}em"
    style.top="{middle_of(spot)}em"
    style.width="{node_width}em"
  >
    match node.kind {
      :headquarters => <Icon name={icons.radio_tower}/>
      :shelter => <Icon name={icons.house}/>
      :site(_, _) => <Icon name={icons.antenna}/>
    }
    <span class="name">{node.name}</span>
    <span class="state">{state_of(node)}</span>
  </a>
}

fn class_of(node: Node) -> Literal {
  match node.kind {
    :headquarters => "headquarters"
    :shelter => "shelter"
    :site(_, stage) => if stage.is_refused() { "site refused" } else { "site" }
  }
}

fn state_of(node: Node) -> Str {
  match (node.kind, node.signal) {
    (:headquarters, _) => "Headquarters"
    (:shelter, :on) => "Connected"
    (:shelter, :off) => "Cut off"
    (:shelter, :gained) => "Would connect"
    (:shelter, :lost) => "Would be cut off"
    (_, :gained) => "Would relay"
    (_, :lost) => "Would go silent"
    (:site(_, :confirmed), :off) => "Host, out of reach"
    (:site(_, :agreed), _) => "To be confirmed"
    (:site(_, stage), _) => stage.label
  }
}

fn describe(diagram: Diagram, edge: Edge) -> Text {
  [diagram.nodes[edge.from].name, diagram.nodes[edge.to].name].sorted().join(" and ")
}

fn left_of(spot: Spot) -> F64 { margin + F64(spot.column) * column_width }
fn middle_of(spot: Spot) -> F64 { margin + (spot.row + 0.5) * row_height }

// A link leaves the right side of one box for the left side of the next. Within a column, it loops
// out to the right and back.
fn curve(a: Spot, b: Spot) -> Text {
  (from, to) = if a.column <= b.column { (a, b) } else { (b, a) }
  (x1, y1, y2) = (left_of(from) + node_width, middle_of(from), middle_of(to))
  gap = column_width - node_width
  (x2, bend) = if from.column == to.column {
    (x1, x1 + gap * 0.7)
  } else {
    (x1 + gap, x1 + gap / 2.0)
  }

  "M {x1} {y1} C {bend} {y1} {bend} {y2} {x2} {y2}"
}
