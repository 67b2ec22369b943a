// The template as it's printed and downloaded. Its measures are in squares, from the card's top
// left corner.
import markup
import ../card/bounds { Bounds }
import ../card/measures { CardSize }
import ../card/painting { Painting }
import ../card/plan { Plan }
import ../card/runs { Run }
import ../card/template { Template }
import ./flat { ink_on }

part key

// Each pattern of dashes repeats within one square, so the shortest fold still shows its kind,
// even in black and white.
pub table Line | label: Str      | color: Literal | dashes: Str {
  cut          | "Cut"           | "#111111"      | "none"
  mountain     | "Mountain fold" | "#d02b2b"      | "0.34 0.12 0.08 0.12 0.34 0"
  valley       | "Valley fold"   | "#1f63d0"      | "0.2 0.1333"
}

// Only a cut is solid, and no two kinds of line look alike, in color or without it.
claim every line: Line { (line.dashes == "none") == (line == :cut) }

claim every a: Line {
  every b: Line { a == b or (a.dashes != b.dashes and a.color != b.color) }
}

pub const ink_color: Literal = "#56618c"
pub const waste_color: Literal = "#bdbdbd"
pub const waste_label = "Waste"
pub const line_mm = 0.3
const border_mm = 1

pub data Drawing { size: CardSize, bounds: Bounds, template: Template, ink: Text }

pub fn Drawing.of(plan: Plan, painting: Painting, size: CardSize, bounds: Bounds) -> Drawing? {
  claim (result is none) == (plan.template is none)
  claim if result is some(drawing) { plan.template == some(drawing.template) }
  claim if result is some(drawing) { drawing.size == size and drawing.bounds == bounds }

  template = try plan.template
  ink = plan.panels.map(panel => ink_on(panel.spots, plan.sheet, painting, bounds)).join("")
  Drawing { size, bounds, template, ink }
}

fn Drawing.move_to(self, strip: Int, slot: Int) -> Text {
  "M{strip - @bounds.left} {@bounds.top() - slot}"
}

// The card's own edge is one of the cuts.
pub fn Drawing.path(self, line: Line) -> Text {
  var path = ""
  if line == :cut {
    path.add("M0 0h{@bounds.width()}v{@bounds.length()}h-{@bounds.width()}z")
    for strip, runs in @template.cuts {
      for run in runs { path.add("{@move_to(strip, run.to)}v{run.size()}") }
    }
  }

  for slot, runs in @runs_across(line) {
    for run in runs {
      // The spine's fold goes on to the sides of the whole sheet.
      (from, to) = (max(run.from, @bounds.left), min(run.to, @bounds.right))
      path.add("{@move_to(from, slot)}h{to - from}")
    }
  }

  path
}

// The card's own edge isn't counted.
pub fn Drawing.count(self, line: Line) -> Int {
  along = if line == :cut { @template.cuts.sum(runs => Int(runs.size)) } else { 0 }
  along + @runs_across(line).sum(runs => Int(runs.size))
}

fn Drawing.runs_across(self, line: Line) -> read List<List<Run>> {
  match line {
    :cut => @template.cross_cuts
    :mountain => @template.mountains
    :valley => @template.valleys
  }
}

// Waste is filled in and not hatched, so that nothing in it can be taken for a line.
pub fn Drawing.waste(self) -> Text {
  var path = ""
  for strip, runs in @template.waste {
    for run in runs { path.add("{@move_to(strip, run.to)}h1v{run.size()}h-1z") }
  }

  path
}

pub fn Drawing.has_waste(self) -> Bool { @template.waste.any(runs => not runs.is_empty()) }

pub fn Drawing.squares(self, mm: F64) -> F64 { (mm / F64(@size.square_mm)).round_to(4) }

// These measure the whole picture, which is wider than a card that's narrower than its key.
pub fn Drawing.width_mm(self) -> Int {
  max(@bounds.width() * @size.square_mm, @key_width_mm()) + 2 * border_mm
}

pub fn Drawing.height_mm(self) -> Int {
  @bounds.length() * @size.square_mm + 2 * border_mm + key_height_mm
}

pub fn Drawing.view_box(self) -> Text {
  [-border_mm, -border_mm, @width_mm(), @height_mm()].map(mm => "{@squares(F64(mm))}").join(" ")
}

// Each kind of line is a path of its own, so that a cutting machine can be given one at a time.
pub fn Drawing.svg_file(self) -> Text {
  lines: List<Html> = Line.all.map(line => """
    <path id="{line.name}" d="{@path(line)}" stroke="{line.color}" stroke-dasharray="{line.dashes}"/>

    """)
  key: List<Html> = @key().map(entry => """
    {mark_tag(entry)}
    <text x="{entry.label_x}" y="{entry.label_y}" fill="black">{entry.label}</text>

    """)
  var waste: Html = ""
  if @has_waste() {
    waste = """
      <path id="waste" d="{@waste()}" fill="{waste_color}"/>

      """
  }

  file: Html = """
    <svg xmlns="http://www.w3.org/2000/svg" width="{@width_mm()}mm" height="{@height_mm()}mm"
      viewBox="{@view_box()}" fill="none" stroke-width="{@squares(line_mm)}">
    <path id="ink" d="{@ink}" fill="{ink_color}"/>
    {waste}{lines}<g id="key" font-family="sans-serif" font-size="{@squares(text_mm)}">
    {key}</g>
    </svg>

    """
  file.xml()
}

fn mark_tag(entry: KeyEntry) -> Html {
  match entry.mark {
    :line(line) => """
      <path d="{entry.path}" stroke="{line.color}" stroke-dasharray="{line.dashes}"/>
      """
    :waste => """
      <path d="{entry.path}" fill="{waste_color}"/>
      """
  }
}
