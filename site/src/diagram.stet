// The roof from above. Each stage has the look of its material, so it reads at a glance.
import browser
import ./crowding { Label, crowded }
import ./roof { Bounds, Facet, Layout, Point, letter }
import ./section { Section }
import ./stage { Stage }
import ./state

// The feet of lawn that show around the roof.
const verge = 1.0

pub view Diagram(selected: Size, on.select: Size) {
  <figure class="diagram">
    <Drawing layout={state.layout}>
      view shapes() {
        for i, facet in state.layout.facets key i {
          <Surface facet={facet} stage={state.tally.sections[i].stage} on.click={on.select(i)}/>
        }
        for i, facet in state.layout.facets key i {
          if state.tally.sections[i].stage.is_open() {
            <polygon class="edge open" points={points(facet)}/>
          }
        }
        if state.verdict is :open(advised) {
          <polygon class="edge advised" points={points(state.layout.facets[advised])}/>
        }
        if state.layout.facets.get(selected) is some(facet) {
          <polygon class="edge selected" points={points(facet)}/>
        }
      }
      view label(i) {
        <Tag
          index={i}
          name={state.layout.facets[i].name}
          section={state.tally.sections[i]}
          aria-pressed={selected == i}
          on.click={on.select(i)}
        />
      }
    </Drawing>
    <Legend/>
  </figure>
}

// The labels are HTML over the SVG, so that they keep their size on a phone. One that has no room
// is listed below, and its pin is kept out of sight, to tell when there's room again.
pub view Drawing(layout: Layout, shapes: view(), label: view(Size)) {
  var crowded_out = Set<Size>()
  live frame = framed(layout.bounds)

  fn find_room(drawing: HTMLElement) { @crowded_out = crowded(measure_labels(drawing)) }

  fn watch(drawing: HTMLElement) {
    ResizeObserver(_ => find_room(drawing)).observe(drawing)
    window.on_resize(_ => find_room(drawing))
    MutationObserver(_ => find_room(drawing))
      .observe(drawing, subtree: true, child_list: true, character_data: true, attribute_filter: [
        "style",
      ])
  }

  <div class="drawing" style.--ratio="{@frame.width / @frame.height}" on.mount={watch(element)}>
    <svg viewBox="{@frame.x} {@frame.y} {@frame.width} {@frame.height}" aria-hidden="true">
      shapes()
    </svg>
    for i, facet in layout.facets key i {
      <Pin facet={facet} frame={@frame} is_crowded_out={@crowded_out.has(i)}>label(i)</Pin>
    }
  </div>
  if not @crowded_out.is_empty() {
    <div class="below">
      <small>"No room on the drawing for:"</small>
      <ul>
        for i, facet in layout.facets key i {
          if @crowded_out.has(i) {
            <li>label(i) <small class="where">{facet.name}</small></li>
          }
        }
      </ul>
    </div>
  }
}

fn measure_labels(drawing: HTMLElement) -> List<Label> {
  var labels = List<Label>()
  for index, pin in drawing.query_selector_all(".pin") {
    body = pin.first_element_child else continue
    labels.push(Label { index, body: bounds_of(body) })
  }

  labels
}

fn bounds_of(element: Element) -> Bounds {
  box = element.get_bounding_client_rect()
  Bounds { left: box.left, top: box.top, right: box.right, bottom: box.bottom }
}

// A keyboard or a screen reader reaches a section by its tag instead.
pub view Surface(facet: Facet, stage: Stage, ...g) {
  <g role="presentation" class="surface" data-stage={stage} data-faces={facet.faces} ...>
    <polygon class="material" points={points(facet)}/>
    <polygon class="shade" points={points(facet)}/>
  </g>
}

// A pin is as wide as its section, so that the style sheet can shrink a label to fit.
view Pin(facet: Facet, frame: Frame, is_crowded_out: Bool, children: view()) {
  point = facet.center()

  <div
    class="pin"
    class.crowded-out={is_crowded_out}
    style.width="{facet.width() / frame.width * 100.0}%"
    style.left="{(point.x - frame.x) / frame.width * 100.0}%"
    style.top="{(point.y - frame.y) / frame.height * 100.0}%"
  >
    children()
  </div>
}

view Tag(index: Size, name: Str, section: Section, ...button) {
  rotten = section.rotten_count()
  fits = state.outlook.sections[index].fits
  is_advised = state.verdict == :open(index)
  <button
    class="plain tag"
    class.open={section.stage.is_open()}
    class.fits={fits}
    class.advised={is_advised}
    aria-label="Section {letter(index)}"
    aria-description="{name}, {section.stage.label}, {rotten} rotten"
    ...
  >
    <b>{letter(index)}</b>
    if section.stage != :old_roof {
      <small>{section.stage.label}</small>
    } else if fits {
      <small>
        if is_advised { "Open next" } else { "Or this" }
      </small>
    }
    if rotten > 0 { <span class="rot">"{rotten} rot"</span> }
  </button>
}

view Legend() {
  <figcaption class="legend">
    for stage in Stage.all {
      <span><Swatch stage={stage}/>{stage.label}</span>
    }
  </figcaption>
}

pub view Swatch(stage: Stage) {
  <svg class="swatch" viewBox="0 0 4 4" aria-hidden="true" data-stage={stage}>
    <rect class="material" width="4" height="4"/>
  </svg>
}

data Frame { x: F64, y: F64, width: F64, height: F64 }

fn framed(bounds: Bounds) -> Frame {
  Frame {
    x: bounds.left - verge,
    y: bounds.top - verge,
    width: bounds.right - bounds.left + 2.0 * verge,
    height: bounds.bottom - bounds.top + 2.0 * verge,
  }
}

fn points(facet: Facet) -> Text {
  facet.outline.map(point => "{point.x.to_fixed(1)},{point.y.to_fixed(1)}").join(" ")
}
