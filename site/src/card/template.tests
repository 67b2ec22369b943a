import ./sheet { sheet_of }

fn describe(lines: [List<Run>]) -> List<Text> {
  var words = List<Text>()
  for line, runs in lines {
    for run in runs { words.push("{line}: {run.from}-{run.to}") }
  }

  words
}

test "an empty card has only its spine" {
  template = Template.of(sheet_of([]))
  expect describe(template.cuts).is_empty() and describe(template.mountains).is_empty()
  expect describe(template.valleys) == ["25: 0-37"]
}

test "a box has a cut on each side, and none between its matching columns" {
  template = Template.of(sheet_of(["444", "444"]))
  expect describe(template.cuts) == ["3: 21-27", "6: 21-27"]
  expect describe(template.mountains) == ["23: 3-6"]
  expect describe(template.valleys) == ["21: 3-6", "25: 0-3", "25: 6-37", "27: 3-6"]
}

test "columns that part and meet again are joined where they match" {
  template = Template.of(sheet_of(["1.", "22", "22", "32"]))
  expect describe(template.cuts) == ["3: 22-29", "4: 22-24", "4: 27-29", "5: 23-28"]
}

test "a doorway is cut all round, and the fold at its foot is left out" {
  template = Template.of(sheet_of(["444", "444"], openings: [".x."]))
  expect describe(template.cuts) == ["3: 21-27", "4: 21-22", "5: 21-22", "6: 21-27"]
  expect describe(template.cross_cuts) == ["21: 4-5", "22: 4-5"]
  expect describe(template.valleys) == ["21: 3-4", "21: 5-6", "25: 0-3", "25: 6-37", "27: 3-6"]
  expect describe(template.waste) == ["4: 21-22"]
}

test "openings that meet on the flat sheet are one hole, whatever their depths" {
  template = Template.of(sheet_of(["21", "21"], openings: ["x.", ".x"]))
  expect describe(template.cuts) == ["3: 23-27", "4: 23-24", "4: 25-26", "5: 24-27"]
  expect describe(template.cross_cuts) == ["24: 3-5", "25: 3-5"]
}
