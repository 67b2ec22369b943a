// The two ways that a strip of paper can run, so that one search serves for both.
import ./measures { sheet_length, sheet_width }
import ./runs { Run }
import ./sheet { Spot }
import ./template { Template }

// A post runs along the sheet, and a bar runs across it. Either takes up some lanes for some steps.
// A post's lanes are strips and its steps are slots, and a bar's are the other way round.
pub table Course | lanes: Int   | steps: Int {
  post           | sheet_width  | sheet_length
  bar            | sheet_length | sheet_width
}

pub fn Course.spot_at(self, lane: Int, step: Int) -> Spot {
  match self {
    :post => Spot { strip: lane, slot: step }
    :bar => Spot { strip: step, slot: lane }
  }
}

// The cuts that run this way, for each lane's near side.
pub fn Course.sides(self, template: Template) -> read List<List<Run>> {
  match self {
    :post => template.cuts
    :bar => template.cross_cuts
  }
}

// The cuts that cross it, for each step's near side.
pub fn Course.ends(self, template: Template) -> read List<List<Run>> {
  match self {
    :post => template.cross_cuts
    :bar => template.cuts
  }
}
