import ./examples

test "every example is illustrative, and never leaves tissue overnight in osmium or solvent" {
  for example in examples.all() {
    expect example.is_illustrative()
    expect not example.steps.any(
      step => step.is_safe_overnight and step.stage is :osmium | :solvent
    )
  }
}

test "a protocol is illustrative until it names a procedure" {
  expect Protocol { ..examples.rapid(), reference: " \u{a0}" }.is_illustrative()
  expect not Protocol { ..examples.rapid(), reference: "SOP 12" }.is_illustrative()
}

test "a protocol's times count the changes as well as the baths" {
  // The baths take 880 minutes, the changes 22, and taking the blocks out 1.
  expect examples.rapid().total_time() == 903 * minute

  // From 100% ethanol into the moulds, the baths take 95 minutes and the changes 14.
  expect examples.rapid().longest_stretch() == 109 * minute
}

test "the end of a run is a safe stop, even if the last bath isn't" {
  staining = Protocol { name: "Stain", steps: [Step { fluid: "Lead", stage: :stain, minutes: 5 }] }
  expect staining.moves().map(move => move.is_safe) == [false, true]
}
