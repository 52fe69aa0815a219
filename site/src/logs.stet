// Both wells' logs, with a figure between them. Every layer gets a row of the same height, however
// thin it is, and a leader joins that row to its true place in the well.
import ../../share/ties
import ../../share/ties { Ties }
import ../../share/wells { Place, Side, Wells }
import ./figure { Axis }
import ./hanging { Hung }
import ./section

pub view Logs(hung: Hung, row: view(Place), children: view()) {
  <div class="logs">
    for side in Side.all key side {
      well = hung.wells.on(side)
      <h2 class="well-name {side.name}"><span class="code">{side.letter}</span>{well.name}</h2>
      <ol class="log {side.name}" aria-label="Layers in {well.name}">
        for position in 0..well.layers.size key position {
          <li>row(Place { side, position })</li>
        }
      </ol>
      <Leaders hung={hung} side={side}/>
    }
    <p class="scale-note">{hung.caption()}</p>
    <div class="picture">children()</div>
  </div>
}

view Leaders(hung: Hung, side: Side) {
  live layers = hung.wells.on(side).layers
  live row_height = 100.0 / F64(@layers.size)
  live at_row = section.across(side, 0.0)
  live at_well = section.across(side, 100.0)

  <div class="leaders {side.name}">
    for position, layer in @layers key position {
      (top, span) = (F64(position) * @row_height, section.layer_span(hung, side, position))
      <div
        class="leader rock-{layer.rock.name}"
        style.clip-path="polygon({@at_row}% {top}%, {@at_well}% {span.top}%, {@at_well}% {span.base}%, {@at_row}% {top + @row_height}%)"
      ></div>
    }
    <Axis hung={hung}/>
  </div>
}

// What a row says of its layer. `children` says what has become of it, such as its tie.
pub view LayerText(wells: Wells, place: Place, children: view()) {
  live well = wells.on(place.side)
  live layer = @well.layers[place.position]

  <span class="layer-heading">
    <span class="code rock-{@layer.rock.name}">{place.code()}</span>
    <strong>{@layer.rock.label}</strong>
    <span class="depths">{@well.interval(place.position)}</span>
    <span class="outcome">children()</span>
  </span>
  <span class="description">{@layer.description}</span>
}

// What has become of a layer in one answer.
pub view Outcome(made: Ties, place: Place) {
  other = place.side.other()

  if ties.tie_of(made, place.side, place.position) is some(tie) {
    <span class="tied">"Tied to {other.code(tie.on(other))}"</span>
  } else {
    <span class="muted">"Untied"</span>
  }
}
