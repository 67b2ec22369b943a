// The column that the tool is over, from the side and then unfolded against the sheet.
import ../card/column { extra_paper }
import ../card/measures { half_length, margin }
import ../card/sheet { openings_under }
import ../card/staircase { Point }
import ../pictures/profile { Stretch, profile_of }
import ../studio
import ./grid

live heading = "Column {grid.cursor.column + 1}, from the side"
live sheet_length = studio.bounds.length()

pub view SideView() {
  if studio.bounds.has_strip(margin + grid.cursor.column) { <OnCard/> } else { <OffCard/> }
}

view OffCard() {
  <figure class="side-view">
    <Folded stretches={[]}/>
    <figcaption>
      <h2>{@heading}</h2>
      <p class="total">"This column is off the card."</p>
    </figcaption>
  </figure>
}

view OnCard() {
  live column = studio.painting.depths[grid.cursor.column]
  live openings = openings_under(studio.painting, margin + grid.cursor.column)
  live stretches = profile_of(@column, @openings, studio.bounds.half)
  live length = @sheet_length + extra_paper(@column)

  <figure class="side-view">
    <Folded stretches={@stretches}/>
    <figcaption>
      <h2>{@heading}</h2>
      <Unfolded stretches={@stretches} length={@length}/>
      <p>
        <span class="amount upright">"{mm_of(@stretches, :upright)} mm upright"</span>
        <span class="amount level">"{mm_of(@stretches, :level)} mm level"</span>
        if @openings.has(true) {
          <span class="amount waste">"{mm_of(@stretches, :waste)} mm of waste"</span>
        }
        if @length > @sheet_length {
          <span class="amount underside">"{mm_of(@stretches, :underside)} mm of underside"</span>
        }
      </p>
      <p class="total">
        if @length == @sheet_length {
          "Unfolded, it's exactly the sheet's {mm(@sheet_length)} mm."
        } else {
          "Unfolded, it needs {mm(@length)} mm, and the sheet has {mm(@sheet_length)} mm."
        }
      </p>
    </figcaption>
  </figure>
}

fn mm(squares: Int) -> Int { squares * studio.size.square_mm }

fn mm_of(stretches: [Stretch], kind: profile.Kind) -> Int {
  mm(stretches.filter(stretch => stretch.kind == kind).sum(stretch => stretch.length()))
}

// Any card is drawn as large as the whole sheet.
fn place(point: Point) -> Text {
  half = studio.bounds.half
  [point.depth, half - point.height]
    .map(n => "{(F64(n * half_length) / F64(half)).round_to(2)}")
    .join(" ")
}

view Folded(stretches: [Stretch]) {
  <svg class="folded" viewBox="-3 -3 {half_length + 6} {half_length + 6}" aria-hidden="true">
    if not stretches.is_empty() { <path class="card" d="M0 0v{half_length}h{half_length}"/> }
    for i, stretch in stretches key i {
      if stretch.kind == :waste { continue }
      <path class="stretch {stretch.kind.name}" d="M{place(stretch.from)}L{place(stretch.to)}"/>
    }
  </svg>
}

// The frame is the sheet, so a column that's too long sticks out of it.
view Unfolded(stretches: [Stretch], length: Int) {
  <svg class="unfolded" viewBox="0 0 {length} 1" preserveAspectRatio="none" aria-hidden="true">
    for i, stretch in stretches key i {
      <rect class={stretch.kind.name} x={stretch.offset} width={stretch.length()} height="1"/>
    }
    <rect class="sheet-edge" width={@sheet_length} height="1"/>
  </svg>
}
