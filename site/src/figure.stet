// Draws two wells to scale, and whatever goes between them. Everything is placed by percentages, so
// a figure takes the size of its box and its patterns aren't stretched.
import ../../share/ties { Tie, Ties }
import ../../share/wells { Place, Side, Wells }
import ./hanging { Hung }
import ./section
import ./section { Piece }

// A layer that's less than this percentage of the picture has no room for its code.
const least_labeled = 2.2

// A figure is always light, like a printed log, so that the rocks keep their colors.
pub view Figure(hung: Hung, label: Str, marked: Place? = none, on.pick: Place, children: view()) {
  <div class="figure light" role="group" aria-label={label}>
    <Borehole hung={hung} side={:left} marked={marked} on.pick={on.pick(value)}/>
    <div class="between">children()</div>
    <Borehole hung={hung} side={:right} marked={marked} on.pick={on.pick(value)}/>
  </div>
}

// A click on a layer is only a shortcut. Its row in the log is the button, for keys and readers.
view Borehole(hung: Hung, side: Side, marked: Place?, on.pick: Place) {
  <div class="borehole" aria-hidden="true">
    for position, layer in hung.wells.on(side).layers key position {
      span = section.layer_span(hung, side, position)
      <div
        class="rock rock-{layer.rock.name}"
        role="presentation"
        class.marked={marked == Place { side, position }}
        style.top="{span.top}%"
        style.height="{span.height()}%"
        on.click={on.pick(Place { side, position })}
      >
        if span.height() >= least_labeled { <span>{side.code(position)}</span> }
      </div>
    }
  </div>
}

// The rock between the wells, as these ties imply it.
pub view CrossSection(hung: Hung, ties: Ties) {
  live pieces = section.pieces(hung, ties)

  for piece in @pieces key piece.side.code(piece.position) {
    <Fill wells={hung.wells} piece={piece}/>
  }
  <Lines>
    for piece in @pieces key piece.side.code(piece.position) {
      (near, far) = (section.across(piece.side, 0.0), section.across(piece.side, piece.reach))
      <line class="contact" x1={near} y1={piece.at_well.top} x2={far} y2={piece.at_end.top}/>
      <line class="contact" x1={near} y1={piece.at_well.base} x2={far} y2={piece.at_end.base}/>
    }
  </Lines>
}

view Fill(wells: Wells, piece: Piece) {
  live near = section.across(piece.side, 0.0)
  live far = section.across(piece.side, piece.reach)

  <div
    class="fill rock rock-{wells.on(piece.side).layers[piece.position].rock.name}"
    class.untied={not piece.is_tied}
    data-layer={piece.side.code(piece.position)}
    style.clip-path="polygon({@near}% {piece.at_well.top}%, {@far}% {piece.at_end.top}%, {@far}% {piece.at_end.base}%, {@near}% {piece.at_well.base}%)"
  ></div>
}

// A sheet for lines, which covers the space between the wells.
pub view Lines(children: view()) {
  <svg class="lines" viewBox="0 0 100 100" preserveAspectRatio="none">children()</svg>
}

// Joins the middles of a tie's two layers. It goes inside `Lines`.
pub view TieLine(hung: Hung, tie: Tie, ...line) {
  <line
    data-tie={tie.code()}
    x1="0"
    y1={section.layer_span(hung, :left, tie.left).center()}
    x2="100"
    y2={section.layer_span(hung, :right, tie.right).center()}
    ...
  />
}

// The whole bed that a tie makes, drawn straight across. It goes inside `Lines`.
pub view Band(hung: Hung, tie: Tie, ...polygon) {
  live left = section.layer_span(hung, :left, tie.left)
  live right = section.layer_span(hung, :right, tie.right)

  <polygon
    class="band"
    points="0,{@left.top} 100,{@right.top} 100,{@right.base} 0,{@left.base}"
    ...
  />
}

pub view Axis(hung: Hung) {
  <div class="axis" aria-hidden="true">
    for height in hung.ticks() key height.units {
      <span style.top="{section.down(hung, height)}%">{hung.axis_text(height)}</span>
    }
  </div>
}

// A small cross section, for a card.
pub view Thumbnail(wells: Wells, ties: Ties, label: Str) {
  live hung = Hung(wells)

  <div class="thumbnail">
    <Figure hung={@hung} label={label}><CrossSection hung={@hung} ties={ties}/></Figure>
  </div>
}
