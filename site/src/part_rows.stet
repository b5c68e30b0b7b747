// The editor's fields, with a row for each part.
import editing { Draft }
import icons { Icon }
import ../../share/designs { DesignPart, Sides, length_index, sides_of, width_index }
import ../../share/layouts { Grain, Layout, Part, Parts, letter, max_parts }
import ../../src/plans { Design }
import ./placing
import ./typed_parts { sized_part }

const new_part = Part {
  id: 0,
  name: "Part",
  length: 600,
  width: 300,
  x: 0,
  y: 0,
  grain: :long_side,
}

// `saved` has the parts as they were last saved, by any device.
pub view PartRows(edit draft: Draft<Design>, preview: Layout, saved: Parts, edit selected: Int?) {
  live is_full = @draft.parts.size >= max_parts

  fn add(model: Part) {
    part = placing.in_free_spot(preview, Part { ..model, id: Random.below(1 << 50) })
    @draft.parts.push(Draft.of(DesignPart(part)))
    @selected = part.id
  }

  <div class="rows" tabindex="-1">
    for i, row in @draft.parts {
      <PartRow
        part={edit @draft.parts[i]}
        saved={saved.first_where(part => part.id == row.id.value())}
        tag={letter(i)}
        can_copy={not @is_full}
        class.selected={@selected == row.id.value()}
        on.focusin={@selected = row.id.value()}
        on.repeat={add(value)}
        on.remove={_ = @draft.parts.remove(i)}
      />
    }
  </div>
  <div class="row">
    <button type="button" disabled={@is_full} on.click={add(new_part)}>
      <Icon name={icons.plus}/>
      "Add a part"
    </button>
    if @is_full {
      <small class="muted">"A plan can have up to {max_parts} parts."</small>
    }
  </div>
}

view PartRow(
  edit part: Draft<DesignPart>,
  saved: Part?,
  tag: Str,
  can_copy: Bool,
  on.repeat: Part,
  on.remove,
  ...div,
) {
  live typed = if @part.name.value() is not none { sized_part(@part) } else { none }

  // The position isn't touched, since it may be blank.
  fn turn() {
    turned = (@typed else return).turned()
    @part.size.set(sides_of(turned))
  }

  <div class="part-row" role="group" aria-label="Part {tag}" ...>
    <strong>{tag}</strong>
    <Cell label="Name" tag={tag} value={edit @part.name}/>
    <Cell label="Length" tag={tag} inputmode="decimal" value={edit @part.size[length_index]}/>
    <Cell label="Width" tag={tag} inputmode="decimal" value={edit @part.size[width_index]}/>
    if saved is some(theirs) {
      <SizeChange tag={tag} size={edit @part.size} theirs={theirs}/>
    }
    <Cell label="From left" tag={tag} inputmode="decimal" value={edit @part.x}/>
    <Cell label="From top" tag={tag} inputmode="decimal" value={edit @part.y}/>
    <label>
      <span>"Grain"</span>
      <select aria-label="{tag}: Grain" value={edit @part.grain}>
        for grain in Grain.all { <option value={grain.name}>{grain.label}</option> }
      </select>
    </label>
    <div class="tools">
      <Tool label="Turn {tag}" disabled={@typed is none} on.click={turn()}>
        <Icon name={icons.rotate_cw}/>
      </Tool>
      <Tool
        label="Copy {tag}"
        disabled={not can_copy or @typed is none}
        on.click={if @typed is some(typed) { on.repeat(typed) }}
      >
        <Icon name={icons.copy_plus}/>
      </Tool>
      <Tool label="Remove {tag}" on.click={on.remove()}><Icon name={icons.x}/></Tool>
    </div>
  </div>
}

// The form marks this when another device has changed the size, and asks below it which to keep.
// Its own words name neither size, so these show for as long as it's marked.
view SizeChange(tag: Str, edit size: Draft<Sides>, theirs: Part) {
  live my_size = "{@size[length_index].text()} × {@size[width_index].text()}"
  live their_size = theirs.rect().size_text()

  <div
    class="size-change"
    role="group"
    aria-label="{tag}: Size"
    tabindex="-1"
    form-part={edit @size}
  >
    <small>
      if @size.value() == sides_of(theirs) {
        "The size of {tag} is now {@their_size}."
      } else {
        "Your size for {tag} is {@my_size}, and theirs is {@their_size}."
      }
    </small>
  </div>
}

view Cell(label: Str, tag: Str, ...input) {
  <label>
    <span>{label}</span><input aria-label="{tag}: {label}" autocomplete="off" required .../>
  </label>
}

view Tool(label: Str, children: view(), ...button) {
  <button type="button" class="ghost icon small" aria-label={label} data-tip={label} ...>
    children()
  </button>
}
