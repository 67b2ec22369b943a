// Joins neighboring marks on a line into longer ones, so that each can be cut in one stroke.

// It includes `from`, and stops short of `to`.
pub data Run { from: Int, to: Int }

pub fn Run.size(self) -> Int { @to - @from }

pub fn Run.overlaps(self, other: Run) -> Bool { @from < other.to and other.from < @to }

pub fn covers(runs: [Run], at: Int) -> Bool { runs.any(run => run.from <= at < run.to) }

// Whether it's marked all along, and has no mark just past either end.
pub spec fn Run.is_whole_in(self, marks: [Bool]) -> Bool {
  0 <= @from < @to <= marks.size
    and (every at in @from..@to { marks[at] })
    and (@from == 0 or not marks[@from - 1])
    and (@to == marks.size or not marks[@to])
}

pub fn runs_of(marks: [Bool]) -> List<Run> {
  claim every at: Int { covers(result, at) == (0 <= at < marks.size and marks[at]) }
  claim every run in result { 0 <= run.from < run.to <= marks.size }
  claim every i in 1..result.size { result[i - 1].to < result[i].from }
  claim every run: Run { result.has(run) == run.is_whole_in(marks) }
  claim result.all_distinct(run => run)

  var runs = List<Run>(), from = 0
  for at, is_marked in marks {
    if is_marked { continue }
    if from < at { runs.push(Run { from, to: at }) }
    from = at + 1
  }

  if from < marks.size { runs.push(Run { from, to: marks.size }) }
  runs
}

// Like `runs_of`, but a run also ends before any place that isn't linked to the one before it.
pub fn linked_runs_of(marks: [Bool], links: [Bool]) -> List<Run> {
  require links.size == marks.size
  claim every run: Run { result.has(run) == run.is_whole_by(marks, links) }
  claim result.all_distinct(run => run)

  var runs = List<Run>(), from = 0
  for at in 1..=marks.size {
    invariant 0 <= from < at and (at > marks.size) == (from == marks.size)
    invariant every place in from + 1..at { marks[place - 1] and marks[place] and links[place] }
    invariant from == 0
      or from == marks.size
      or not (marks[from - 1] and marks[from] and links[from])
    invariant every run: Run {
      runs.has(run) == (run.to <= from and run.is_whole_by(marks, links))
    }

    if at < marks.size and marks[at - 1] and marks[at] and links[at] { continue }
    if marks[from] { runs.push(Run { from, to: at }) }
    from = at
  }

  runs
}

pub spec fn Run.is_whole_by(self, marks: [Bool], links: [Bool]) -> Bool {
  0 <= @from < @to <= marks.size == links.size
    and (every at in @from..@to { marks[at] and (at == @from or links[at]) })
    and (@from == 0 or not (marks[@from - 1] and links[@from]))
    and (@to == marks.size or not (marks[@to] and links[@to]))
}

expect runs_of([false]).is_empty()
expect runs_of([true, true, false, true]) == [Run { from: 0, to: 2 }, Run { from: 3, to: 4 }]

expect linked_runs_of([true, true, true, false], [true, true, false, true])
  == [Run { from: 0, to: 2 }, Run { from: 2, to: 3 }]
