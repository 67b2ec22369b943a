// A picture of the card, which can be opened, shut and turned.
import icons { Icon }
import math { pi }
import extra/gestures
import ../card/panels { Plane }
import ../pictures/camera { Camera, Pose, picture_height, picture_width, standing_pose }
import ../pictures/faces { Face, faces_of, farthest_first }
import ../studio
import ./pointer { is_hovering }

const standing = standing_pose.opening
const swing_ms = 1400.0
const degrees_per_pixel = 0.3

var pose = Pose { ..standing_pose, opening: 0.0 }
var pointers = gestures.Pointers.new()

// Where the card is, or where it's swinging to.
var goal = 0.0

task greet { swing_to(standing) }

action swing_to(opening: F64) {
  restart if running

  @goal = opening
  from = @pose.opening
  if not Window.matches_media("(prefers-reduced-motion: reduce)") {
    began = await Window.next_frame()
    loop {
      progress = (await Window.next_frame() - began) / swing_ms
      if progress >= 1.0 { break }
      @pose.opening = from + (opening - from) * (1.0 - (progress * pi).cos()) / 2.0
    }
  }

  @pose.opening = opening
}

fn hold_at(opening: F64) {
  swing_to.stop()
  @goal = opening
  @pose.opening = opening
}

fn walk_round(motion: gestures.Motion) {
  @pose.turn = (@pose.turn - motion.dx * degrees_per_pixel).clamp(-75.0, 75.0)
  @pose.tilt = (@pose.tilt + motion.dy * degrees_per_pixel).clamp(4.0, 80.0)
}

fn turn_by_drag(event: PointerEvent) {
  if is_hovering(event.handle) { return @pointers.cancel(event) }
  if @pointers.move(event) is some(motion) { walk_round(motion) }
}

fn turn_by_key(event: KeyEvent) {
  motion = gestures.key(event, 200.0, 200.0) else return

  // The picture doesn't zoom, so those keys are left to the rest of the page.
  if motion.scale != 1.0 { return }
  event.prevent_default()
  walk_round(motion)
}

pub view Preview() {
  live degrees = @pose.opening.round().to_int_clamped(0, 180)

  <div class="preview">
    <Picture/>
    <div class="notes">
      if studio.refusal == :overhangs {
        <p class="note warning-note">"Shown with its overhangs propped up"</p>
      }
      if not studio.plan.unheld.is_empty() {
        <p class="note warning-note">
          "Shown with paper that isn't held, and would flap or fall out"
        </p>
      }
      if studio.refusal is none { <p class="note">"Drag to look around"</p> }
    </div>
    <div class="hinge">
      <button class="small" on.click={swing_to(if @goal == 0.0 { standing } else { 0.0 })}>
        if @goal == 0.0 {
          <Icon name={icons.book_open}/>"Open it"
        } else {
          <Icon name={icons.book}/>"Close it"
        }
      </button>
      <input
        type="range"
        aria-label="Opening angle"
        min="0"
        max="180"
        value={@degrees}
        on.input={hold_at(F64(value))}
      />
      <span class="angle">"{@degrees}°"</span>
    </div>
  </div>
}

view Picture() {
  live camera = Camera.of(@pose, studio.bounds)
  live sees_inside = @camera.sees_inside
  live faces = faces_of(studio.plan, studio.painting, studio.bounds)
  live ordered = farthest_first(@faces, @sees_inside)

  <svg
    class="picture"
    class.outside={not @sees_inside}
    style.--relief={@pose.opening.to_radians().sin().round_to(2)}
    viewBox="0 0 {picture_width} {picture_height}"
    role="img"
    aria-label="The card. The arrow keys turn it."
    tabindex="0"
    on.pointerdown={@pointers.press(event)}
    on.pointermove={turn_by_drag(event)}
    on.pointerup={@pointers.lift(event)}
    on.pointercancel={@pointers.cancel(event)}
    on.keydown={turn_by_key(event)}
  >
    for i, face in @ordered key i {
      <g class={class_for(face.plane)} transform={@camera.transform(face.plane)}>
        <Paper face={face}/>
      </g>
    }
  </svg>
}

table class_for(plane: Plane) -> Literal {
  :upright(0) => "upright back"
  :upright(_) => "upright"
  :level(_)   => "level"
}

view Paper(face: Face) {
  <path class="paper" d={face.paper}/>
  if face.shadows != "" { <path class="shadow" d={face.shadows}/> }
  if face.thin != "" { <path class="thin" d={face.thin}/> }
  if face.unheld != "" { <path class="unheld" d={face.unheld}/> }
  if face.overhangs != "" { <path class="overhang" d={face.overhangs}/> }
  if face.ink != "" { <path class="ink" d={face.ink}/> }
  <path class="edges" d={face.edges}/>
}
