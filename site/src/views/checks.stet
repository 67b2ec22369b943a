// Says whether the painting can be made, and offers to mend it if it can't.
import icons { Icon }
import ../card/plan { can_cut_under }
import ../card/strength { flimsy_under_mm, most_widths_long, sturdy_from_mm }
import ../studio

live offers_cut_under = studio.refusal == :overhangs and can_cut_under(studio.painting)
live thin_count = studio.plan.thin_count()

pub view Checks() {
  <div class="checks" role="status">
    match studio.refusal {
      :overhangs => <Overhangs/>
      :unheld_paper => <Unheld/>
      none => <FoldsFlat/>
    }
    if @thin_count > 0 { <ThinStrips/> }
  </div>
}

view FoldsFlat() {
  <div class="check good">
    <Icon name={icons.circle_check}/>
    <div>
      if studio.is_blank {
        <h2>"A blank card"</h2>
        <p>"Pick a depth and paint up from the ground. Step back as you go higher."</p>
      } else {
        <h2>"Every column folds flat"</h2>
        <p>"It's all one sheet, with nothing to glue. Keep painting, or print the template."</p>
      }
    </div>
  </div>
}

view Overhangs() {
  live count = studio.plan.overhangs.size
  live extra_mm = studio.painting.extra_paper() * studio.size.square_mm

  <div class="check overhang">
    <Icon name={icons.octagon_alert}/>
    <div>
      <h2>{@count.with_noun("cell overhangs", "cells overhang")}</h2>
      <p>
        "The red cells stand out past what's below them. That takes up to {@extra_mm} mm more "
        "paper than the sheet has, so there's no template yet."
      </p>
      <MendButtons/>
    </div>
  </div>
}

pub view MendButtons() {
  <div class="row">
    <button class="small" on.click={studio.prop_up()}>
      <Icon name={icons.arrow_up_from_line}/>"Prop them up"
    </button>
    <button class="small" on.click={studio.trim_back()}>
      <Icon name={icons.scissors}/>"Trim them back"
    </button>
    if @offers_cut_under {
      <button class="small" on.click={studio.cut_under()}>
        <Icon name={icons.door_open}/>"Cut under them"
      </button>
    }
  </div>
}

view Unheld() {
  <div class="check unheld">
    <Icon name={icons.unlink}/>
    <div>
      <h2>"{studio.unheld_cells.size.with_noun("cell isn't", "cells aren't")} held"</h2>
      <p>
        "The violet cells, or the ledges on them, would flap, rock or fall out, so there's no "
        "template yet. Close openings with Remove ink until folds lead from them down to the floor "
        "and up to the back. A panel whose folds are all on one line rocks like a seesaw, so it "
        "needs one on another line. A loose scrap of wall can be cut out instead."
      </p>
    </div>
  </div>
}

view ThinStrips() {
  <div class="check thin">
    <Icon name={icons.triangle_alert}/>
    <div>
      <h2>"{@thin_count.with_noun("strip is", "strips are")} too thin"</h2>
      <p>
        "Paper that's cut free on both sides may tear if it's under {flimsy_under_mm} mm wide, or "
        "under {sturdy_from_mm} mm and over {most_widths_long} times as long. Paper that "
        "slants or steps sideways is measured at its narrow places. "
        if studio.size == :large {
          "Make the amber parts wider, lower or shallower."
        } else {
          "Make the amber parts wider, or try a larger card."
        }
      </p>
    </div>
  </div>
}
