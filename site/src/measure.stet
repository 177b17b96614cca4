// The form that describes a roof, with a drawing that follows it.
import icons { Icon }
import locale
import unicode
import widgets/dialog
import ./diagram { Drawing, Surface }
import ./pace { square }
import ./roof { Part, Shape, Side, letter, max_strips }
import ./second_tap

pub data Measurements { title: Text, parts: List<Part> }

pub const typical_house = Measurements {
  title: "",
  parts: [Part { name: "House", width: 40, depth: 28, strips: 2 }],
}

pub view MeasureDialog(
  heading: Str,
  verb: Str,
  first: Measurements,
  parts_in_use: Size = 0,
  on.save: Measurements,
  on.close,
) {
  var title = first.title
  var parts = first.parts

  fn save() {
    named = @parts.map(part => Part { ..part, name: or_else(part.name, "Roof") })
    on.save(Measurements { title: or_else(@title, "Today's roof"), parts: named })
  }

  fn add_part() {
    name = if @parts.any(part => part.name == "Garage") { "Wing" } else { "Garage" }
    @parts.push(Part { name, width: 20, depth: 22, is_turned: true })
  }

  // A stray tap outside doesn't throw the measurements away.
  <dialog.AlertDialog class="measure" aria-label={heading} on.close={on.close()}>
    <form on.submit={save()}>
      <h2>{heading}</h2>
      <Preview parts={@parts}/>
      <div class="fields">
        <label>"Address or job name" <input value={edit @title} placeholder="Today's roof"/></label>
        for i in 0..@parts.size {
          <PartFields
            part={edit @parts[i]}
            position={i}
            is_in_use={i < parts_in_use}
            on.remove={_ = @parts.remove(i)}
          />
        }
        <button type="button" on.click={add_part()}>
          <Icon name={icons.plus}/>"Add a garage, porch or wing"
        </button>
      </div>
      <footer>
        <button type="button" on.click={on.close()}>"Cancel"</button>
        <button class="primary">{verb}</button>
      </footer>
    </form>
  </dialog.AlertDialog>
}

fn or_else(typed: Str, fallback: Str) -> Text {
  name = unicode.trim(typed)
  if name.is_empty() { fallback } else { name }
}

view Preview(parts: List<Part>) {
  live layout = roof.lay_out(parts)
  live area = @layout.facets.sum(facet => facet.area)

  <figure class="preview">
    <Drawing layout={@layout}>
      view shapes() {
        for i, facet in @layout.facets key i { <Surface facet={facet} stage={:old_roof}/> }
      }
      view label(i) { <b>{letter(i)}</b> }
    </Drawing>
    <small>"The street is on this side."</small>
    <figcaption>
      "{@layout.facets.size.with_noun("section", "sections")}, {@area.with_commas()} sq ft, or {locale.number(F64(@area) / F64(square), max_decimals: 1)} squares"
    </figcaption>
  </figure>
}

view PartFields(edit part: Part, position: Size, is_in_use: Bool, on.remove) {
  <fieldset aria-label="Part {position + 1}">
    <label>"Name" <input name="name" value={edit @part.name}/></label>
    <label>
      "Roof"
      <select name="shape" disabled={is_in_use} value={edit @part.shape}>
        for shape in Shape.all { <option value={shape.name}>{shape.label}</option> }
      </select>
    </label>
    <label>
      "Cut slopes in"
      <select name="strips" disabled={is_in_use} value={edit @part.strips}>
        for count in 1..=max_strips { <option value="{count}">"{count}"</option> }
      </select>
    </label>
    <label>
      "Width, ft" <input name="width" inputmode="numeric" required value={edit @part.width}/>
    </label>
    <label>
      "Depth, ft" <input name="depth" inputmode="numeric" required value={edit @part.depth}/>
    </label>
    <label>
      "Pitch, in 12" <input name="pitch" inputmode="numeric" required value={edit @part.pitch}/>
    </label>
    <label class="whole">
      <input type="checkbox" name="turned" disabled={is_in_use} checked={edit @part.is_turned}/>
      "The ridge runs from front to back"
    </label>
    if position > 0 {
      <select class="side" aria-label="Where it stands" value={edit @part.side}>
        for side in Side.all {
          <option value={side.name}>"At the {side.name} of the house"</option>
        }
      </select>
      <button
        type="button"
        class="ghost"
        disabled={is_in_use}
        aria-label="Remove part {position + 1}"
        on.click={
          second_tap.hold_spot()
          on.remove()
        }
      >
        "Remove"
      </button>
    }
    if is_in_use {
      <small class="whole">"Work has begun, so this part keeps its sections."</small>
    }
  </fieldset>
}
