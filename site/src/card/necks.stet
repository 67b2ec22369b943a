// Finds thin paper that isn't straight, by measuring it at its necks. A neck is the uncut paper
// between one step and the next, from one cut to another.
import ./course { Course }
import ./marks { can_mark, can_mark_all }
import ./measures { CardSize }
import ./runs { Run, linked_runs_of }
import ./sheet { Sheet, Spot }
import ./straight_strips { corner_is_on_building }
import ./strength { is_too_thin, sturdy_from_mm }
import ./template { Template }

part proofs/necks

// The cuts divide each step's paper into slices, and `necks[step]` joins those to the step before.
type Slicing { course: Course, slices: List<List<Run>>, necks: List<List<Run>> }
  claim @slices.size == @course.steps and @necks.size == @course.steps
  claim every runs in @slices {
    every run in runs { 0 <= run.from < run.to <= @course.lanes }
  }
  claim every runs in @necks {
    every run in runs { 0 <= run.from < run.to <= @course.lanes }
  }

// The paper of each one. `straight` is that of the straight strips, which isn't listed again by
// itself.
pub fn crooked_strips(sheet: Sheet, size: CardSize, straight: Set<Spot>) -> List<List<Spot>> {
  claim every paper in result { can_mark_all(paper, sheet) }
  claim sheet.has_openings() or result.is_empty()
  claim every before: Spot {
    every after: Spot {
      if size.square_mm < 4 and is_pinched(sheet, before, after) {
        is_in(result, straight, before) or is_in(result, straight, after)
      }
    }
  }

  if not sheet.has_openings() { return [] }
  (posts, bars) = (Slicing.of(sheet, :post), Slicing.of(sheet, :bar))
  var found = List<List<Spot>>(), known = copy straight
  for chain in posts.thin_chains(size) + bars.thin_chains(size) {
    invariant is_tally(found, known, straight, sheet)

    if not chain.all(spot => known.has(spot)) { add_strip(edit found, edit known, chain, sheet) }
  }

  pinches = posts.pinches(sheet, size) + bars.pinches(sheet, size)
  for at, (before, after) in pinches {
    invariant is_tally(found, known, straight, sheet)
    invariant every (one, other) in pinches[..at] {
      if can_mark(sheet, one) or can_mark(sheet, other) { known.has(one) or known.has(other) }
    }

    if known.has(before) or known.has(after) { continue }
    add_strip(edit found, edit known, [before, after], sheet)
  }

  found
}

// One side of a neck may be off the building, where the grid has no cell to mark.
fn add_strip(edit found: List<List<Spot>>, edit known: Set<Spot>, paper: [Spot], sheet: Sheet) {
  spots = paper.filter(spot => can_mark(sheet, spot))
  if spots.is_empty() { return }
  known.extend(spots)
  found.push(spots)
}

fn Slicing.of(sheet: Sheet, course: Course) -> Slicing {
  claim result.course == course and result.has_necks_of(sheet)

  Slicing {
    course,
    slices: List.filled_by(course.steps, step => slices_in(sheet, course, step)),
    necks: List.filled_by(course.steps, step => necks_before(sheet, course, step)),
  }
}

fn slices_in(sheet: Sheet, course: Course, step: Int) -> List<Run> {
  linked_runs_of(
    List.filled_by(course.lanes, lane => is_paper(sheet, course.spot_at(lane, step))),
    List.filled_by(course.lanes, lane => joins_last_lane(sheet, course, lane, step)),
  )
}

fn necks_before(sheet: Sheet, course: Course, step: Int) -> List<Run> {
  require 0 <= step < course.steps
  claim every run in result { 0 <= run.from < run.to <= course.lanes }
  claim every lane in 0..course.lanes {
    if is_pinched_at(sheet, course, lane, step) { result.has(Run { from: lane, to: lane + 1 }) }
  }

  if step == 0 { return [] }
  linked_runs_of(
    List.filled_by(course.lanes, lane => {
      are_uncut(sheet, course.spot_at(lane, step - 1), course.spot_at(lane, step))
    }),
    List.filled_by(course.lanes, lane => {
      joins_last_lane(sheet, course, lane, step - 1) and joins_last_lane(sheet, course, lane, step)
    }),
  )
}

// The paper of each chain of slices that's too thin, with the narrowest and the longest first.
fn Slicing.thin_chains(self, size: CardSize) -> List<List<Spot>> {
  var chains = List<List<Spot>>()
  for width in 1..sturdy_from_mm.ceil_div(size.square_mm) {
    for step, necks in @necks {
      for neck in necks {
        slices = @follow(step, neck, width)
        if is_too_thin(width, slices.size, size) { chains.push(slices.flat_map(slice => slice)) }
      }
    }
  }

  chains
}

// The paper of each slice from this neck on, for as long as it's held by nothing but one narrow
// neck on each side.
fn Slicing.follow(self, start: Int, first: Run, width: Int) -> List<List<Spot>> {
  if first.size() > width { return [] }
  var followed = List<List<Spot>>(), neck = first
  for step in start..@course.steps - 1 {
    slice = @slices[step].first_where(run => run.overlaps(neck)) else break
    [next] = @necks[step + 1].filter(run => run.overlaps(slice)) else break
    if next.size() > width or @necks[step].count(run => run.overlaps(slice)) > 1 { break }
    followed.push(spots_in(@course, slice, step))
    neck = next
  }

  followed
}

// The squares on each side of a neck that's too thin by itself, and ends at an opening. No such
// neck is wider than one square.
fn Slicing.pinches(self, sheet: Sheet, size: CardSize) -> List<(Spot, Spot)> {
  proved require @has_necks_of(sheet)
  claim every step in 1..@course.steps { lists_pinches(result, sheet, size, @course, step) }

  var pinches = List<(Spot, Spot)>()
  for step in 1..@course.steps {
    invariant every done in 1..step { lists_pinches(pinches, sheet, size, @course, done) }

    thin = @necks[step].filter(neck => {
      is_too_thin(neck.size(), 0, size) and is_by_opening(sheet, @course, neck, step)
    })

    added = thin.map(neck => sides_of(@course, neck.from, step))
    prove every lane in 0..@course.lanes {
      if size.square_mm < 4 and is_pinched_at(sheet, @course, lane, step) {
        thin.has(Run { from: lane, to: lane + 1 })
      }
    } by {
      if size.square_mm < 4 and is_pinched_at(sheet, @course, lane, step) {
        prove @necks[step].has(Run { from: lane, to: lane + 1 })
        prove is_too_thin(1, 0, size)
        prove is_by_opening(sheet, @course, Run { from: lane, to: lane + 1 }, step)
      }
    }

    prove lists_pinches(added, sheet, size, @course, step)
    pinches.append(added)
  }

  pinches
}

fn sides_of(course: Course, lane: Int, step: Int) -> (Spot, Spot) {
  (course.spot_at(lane, step - 1), course.spot_at(lane, step))
}

fn is_by_opening(sheet: Sheet, course: Course, neck: Run, step: Int) -> Bool {
  (neck.from > 0 and has_waste(sheet, course, neck.from - 1, step))
    or (neck.to < course.lanes and has_waste(sheet, course, neck.to, step))
}

// In this step or the one before.
fn has_waste(sheet: Sheet, course: Course, lane: Int, step: Int) -> Bool {
  not is_paper(sheet, course.spot_at(lane, step - 1))
    or not is_paper(sheet, course.spot_at(lane, step))
}

fn joins_last_lane(sheet: Sheet, course: Course, lane: Int, step: Int) -> Bool {
  lane > 0 and are_uncut(sheet, course.spot_at(lane - 1, step), course.spot_at(lane, step))
}

// The two are neighbors. A fold between them isn't a cut.
fn are_uncut(sheet: Sheet, a: Spot, b: Spot) -> Bool {
  is_paper(sheet, a)
    and is_paper(sheet, b)
    and (a.strip == b.strip or sheet.square(a.strip, a.slot) == sheet.square(b.strip, b.slot))
}

fn is_paper(sheet: Sheet, spot: Spot) -> Bool { not sheet.is_waste(spot.strip, spot.slot) }

fn spots_in(course: Course, lanes: Run, step: Int) -> List<Spot> {
  List.filled_by(lanes.size(), at => course.spot_at(lanes.from + at, step))
}
