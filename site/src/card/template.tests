import ./sheet { sheet_of }

fn describe(lines: [List<Run>]) -> List<Text> {
  var words = List<Text>()
  for line, runs in lines {
    for run in runs { words.push("{line}: {run.from}-{run.to}") }
  }

  words
}

test "an empty card has only its spine" {
  template = Template.of(sheet_of([]))
  expect describe(template.cuts).is_empty() and describe(template.mountains).is_empty()
  expect describe(template.valleys) == ["25: 0-35"]
}

test "a box has a cut on each side, and none between its matching columns" {
  template = Template.of(sheet_of(["444", "444"]))
  expect describe(template.cuts) == ["2: 21-27", "5: 21-27"]
  expect describe(template.mountains) == ["23: 2-5"]
  expect describe(template.valleys) == ["21: 2-5", "25: 0-2", "25: 5-35", "27: 2-5"]
}

test "columns that part and meet again are joined where they match" {
  template = Template.of(sheet_of(["1.", "22", "22", "32"]))
  expect describe(template.cuts) == ["2: 22-29", "3: 22-24", "3: 27-29", "4: 23-28"]
}
