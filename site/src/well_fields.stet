// The fields for the survey, and for one well, with a row for each layer.
import editing { Draft }
import icons { Icon }
import ../../share/rocks { Rock }
import ../../share/wells { Depth, Layer, max_layers, number_text, Side, Survey, Well }
import ./layout { Field }
import ./paste_dialog { PasteDialog }

pub fn blank_layer(id: Int) -> Draft<Layer> {
  var layer = Draft<Layer>.blank()
  layer.id.set(id)
  layer
}

// A saved tie follows its layer by this, so an id is never used again.
fn new_layer_id() -> Int { Random.below(1 << 50) }

pub view SurveyFields(edit survey: Draft<Survey>, disabled: Bool) {
  <fieldset class="well card" disabled={disabled}>
    <legend>"Survey"</legend>
    <small class="muted">
      "Optional. With it, the wells are hung by elevation, and each bed gets an offset and a dip."
    </small>
    <div class="row">
      // These two have no `inputmode`, since a phone's number pad may have no minus sign.
      <Field label="Elevation of wellhead A (m)" value={edit @survey.left}/>
      <Field label="Elevation of wellhead B (m)" value={edit @survey.right}/>
      <Field
        label="Distance between the wells (m)"
        inputmode="decimal"
        value={edit @survey.distance}
      />
    </div>
  </fieldset>
}

pub view WellFields(side: Side, edit well: Draft<Well>, disabled: Bool) {
  var is_pasting = false
  live is_full = @well.layers.size >= max_layers

  fn insert_layer(position: Int) {
    @well.layers.insert(position, blank_layer(new_layer_id()))
    Window.focus("base-{side.name}-{position}")
  }

  <fieldset class="well card" disabled={disabled}>
    <legend>"Well {side.letter}"</legend>
    <div class="row">
      <Field label="Name" aria-label="Name of well {side.letter}" value={edit @well.name} required/>
      <Field
        label="Log starts at (m)"
        aria-label="Top of well {side.letter}"
        inputmode="decimal"
        value={edit @well.top}
        required
      />
    </div>
    <div class="layer-row headings" aria-hidden="true">
      <span>"Layer"</span>
      <span>"From (m)"</span>
      <span>"To (m)"</span>
      <span>"Rock"</span>
      <span>"Description"</span>
    </div>
    for i, _layer in @well.layers {
      <LayerFields
        side={side}
        position={i}
        layer={edit @well.layers[i]}
        top={if i == 0 { @well.top.value() } else { @well.layers[i - 1].base.value() }}
        may_insert={not @is_full}
        may_remove={@well.layers.size > 1}
        on.insert={insert_layer(i)}
        on.remove={_ = @well.layers.remove(i)}
      />
    }
    <div class="row">
      <button
        type="button"
        aria-label="Add a layer to well {side.letter}"
        disabled={@is_full}
        on.click={insert_layer(@well.layers.size)}
      >
        <Icon name={icons.plus}/>
        "Add a layer"
      </button>
      <button
        type="button"
        class="ghost"
        aria-label="Paste layers into well {side.letter}"
        on.click={@is_pasting = true}
      >
        <Icon name={icons.clipboard_paste}/>
        "Paste from a spreadsheet"
      </button>
    </div>
    if @is_pasting {
      <PasteDialog
        on.close={@is_pasting = false}
        on.paste={
          @well.top.set(value.top)
          @well.layers.set(value.layers.map(layer => Layer { ..layer, id: new_layer_id() }))
          @is_pasting = false
        }
      />
    }
  </fieldset>
}

// `top` is none until the depth above has been entered.
view LayerFields(
  side: Side,
  position: Int,
  edit layer: Draft<Layer>,
  top: Depth?,
  may_insert: Bool,
  may_remove: Bool,
  on.insert,
  on.remove,
) {
  live code = side.code(position)

  <div class="layer-row">
    <strong class="name">
      <span class="swatch rock rock-{(@layer.rock.value() else Rock.no_returns).name}"></span>
      {@code}
    </strong>
    <span class="from muted">{top.map(depth => number_text(depth)) else "…"}</span>
    <div>
      <input
        id="base-{side.name}-{position}"
        aria-label="Base of {@code}"
        placeholder="To (m)"
        inputmode="decimal"
        value={edit @layer.base}
        required
      />
      if top is some(above) and @layer.base.value() is some(base) and base <= above {
        <small class="danger">"Must be deeper than {number_text(above)} m"</small>
      }
    </div>
    <div class="rock-field">
      <select aria-label="Rock of {@code}" value={edit @layer.rock} required>
        <option value="">"Choose a rock"</option>
        for rock in Rock.all key rock { <option value={rock.name}>{rock.label}</option> }
      </select>
    </div>
    <div class="description-field">
      <input
        aria-label="Description of {@code}"
        placeholder="Color, texture, minerals, alteration"
        value={edit @layer.description}
      />
    </div>
    <div class="buttons">
      <button
        type="button"
        class="ghost icon"
        aria-label="Insert a layer above {@code}"
        data-tip="Insert a layer above"
        disabled={not may_insert}
        on.click={on.insert()}
      >
        <Icon name={icons.between_horizontal_start}/>
      </button>
      <button
        type="button"
        class="ghost icon"
        aria-label="Remove {@code}"
        data-tip="Remove this layer"
        disabled={not may_remove}
        on.click={on.remove()}
      >
        <Icon name={icons.trash_2}/>
      </button>
    </div>
  </div>
}
