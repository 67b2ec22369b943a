// The template, on the screen and on paper.
import browser
import icons { Icon }
import extra/zoomable { Zoomable }
import ../card/measures { sheet_length, sheet_width }
import ../card/plan { Refusal }
import ../pictures/drawing { Drawing, Line, ink_color, line_mm, text_mm, waste_color, waste_label }
import ../pictures/flat { tiles_of }
import ../pictures/tiles { area }
import ../studio
import ./checks { MendButtons }
import ./pointer { keep_out_hovering }

// The screen has no true size, so its lines are a share of a square that's wide enough to see.
const screen_line_squares = 0.11

pub view TemplatePanel() {
  if studio.drawing is some(drawing) {
    <div class="mat">
      <div class="frame" on.mount={keep_out_hovering(element)}>
        <Zoomable label="Template" fills={true}><Sheet drawing={drawing}/></Zoomable>
      </div>
      <Key drawing={drawing}/>
    </div>
  } else if studio.refusal is some(refusal) {
    <Withheld refusal={refusal}/>
  }
}

view Withheld(refusal: Refusal) {
  <div class="withheld">
    <Icon name={icons.octagon_alert}/>
    <h2>"No template yet"</h2>
    match refusal {
      :overhangs => {
        <p>"This card wouldn't fold flat. Mend the red cells in the painting first."</p>
        <MendButtons/>
      }
      :unheld_paper => {
        <p>"Some of this card isn't held. Mend the violet cells in the painting first."</p>
      }
    }
  </div>
}

view Sheet(drawing: Drawing) {
  live bounds = drawing.bounds
  live width = F64(@bounds.width())
  live length = F64(@bounds.length())

  // It's one square round the whole sheet, and looks no wider round a card that's enlarged.
  live rim = max(@width / F64(sheet_width), @length / F64(sheet_length))
  live ledges = studio.plan.panels.filter(panel => panel.plane is :level(height) and height > 0)
  live walls = studio.plan.panels.filter(panel => panel.plane is :upright(depth) and depth > 0)

  <svg
    class="sheet"
    viewBox={
      [-@rim, -@rim, @width + 2.0 * @rim, @length + 2.0 * @rim]
        .map(n => "{n.round_to(2)}")
        .join(" ")
    }
    role="img"
    aria-label="The cuts and folds"
  >
    <rect class="paper" width={@width} height={@length}/>
    <path class="walls" d={area(tiles_of(@walls.flat_map(panel => panel.spots), @bounds))}/>
    <path class="ledges" d={area(tiles_of(@ledges.flat_map(panel => panel.spots), @bounds))}/>
    <path class="thin" d={area(tiles_of(studio.plan.thin_spots().keys(), @bounds))}/>
    <Lines drawing={drawing} width={screen_line_squares}/>
  </svg>
}

view Lines(drawing: Drawing, width: F64) {
  <path class="ink" d={drawing.ink} fill={ink_color}/>
  if drawing.has_waste() { <Waste path={drawing.waste()}/> }
  for line in Line.all {
    <Stroke line={line} path={drawing.path(line)} width={width}/>
  }
}

view Stroke(line: Line, path: Str, width: F64) {
  <path
    class="line-{line.name}"
    d={path}
    fill="none"
    stroke={line.color}
    stroke-width={width}
    stroke-dasharray={line.dashes}
  />
}

view Waste(path: Str) { <path class="waste" d={path} fill={waste_color}/> }

view Key(drawing: Drawing) {
  <div class="key">
    <ul>
      for line in Line.all {
        <li>
          <svg viewBox="-0.2 -0.5 2.4 1" aria-hidden="true">
            <Stroke line={line} path="M0 0h2" width={screen_line_squares}/>
          </svg>
          {drawing.count(line).with_noun(line.label.lower_ascii(), "{line.label.lower_ascii()}s")}
        </li>
      }
      <li>
        <svg viewBox="0 0 2.4 1" aria-hidden="true">
          <rect class="walls" width="1.2" height="1"/>
          <rect class="ledges" x="1.2" width="1.2" height="1"/>
        </svg>
        "{studio.plan.panels.size} panels"
      </li>
      if drawing.has_waste() {
        <li>
          <svg viewBox="0 0 2.4 1" aria-hidden="true"><Waste path="M0 0h2.4v1h-2.4z"/></svg>
          {waste_label}
        </li>
      }
    </ul>
    <ol>
      <li>"Print at 100% on thin card."</li>
      <li>"Cut the solid lines, and score the others."</li>
      if drawing.has_waste() {
        <li>"Lift out the gray waste. Nothing else should come loose."</li>
      }
      <li>"With the print facing you, push mountains toward you and valleys away."</li>
      <li>"Shut the card slowly, and press it flat."</li>
    </ol>
  </div>
}

// This is all that's printed, whether by the page's button or the browser's.
pub view Printout() {
  <div class="printout">
    if studio.drawing is some(drawing) {
      <svg
        width="{drawing.width_mm()}mm"
        height="{drawing.height_mm()}mm"
        viewBox={drawing.view_box()}
      >
        <Lines drawing={drawing} width={drawing.squares(line_mm)}/>
        <g font-size={drawing.squares(text_mm)}>
          for entry in drawing.key() key entry.label {
            match entry.mark {
              :line(line) => <Stroke
                line={line}
                path={entry.path}
                width={drawing.squares(line_mm)}
              />
              :waste => <Waste path={entry.path}/>
            }
            <text x={entry.label_x} y={entry.label_y}>{entry.label}</text>
          }
        </g>
      </svg>
    } else if studio.refusal is some(refusal) {
      <p>"There's no template to print, because {reason_for(refusal)}."</p>
    }
  </div>
}

table reason_for(refusal: Refusal) -> Str {
  :overhangs    => "this card wouldn't fold flat"
  :unheld_paper => "some of this card isn't held"
}
