fn outline(study: Study) -> Text {
  study.events
    .flat_map(event => event.stages.map(run => "{run.label.name} {run.span.ms()}"))
    .join(", ")
}

// Coasting from 74% takes 110 ms × ln 7.4, or 11 cycles, to pass 10%. That much of each script's
// wait is sag. A strain of 1 or more takes the frequency out of its band a second time.
test "the stages that are measured from the waves are those of the scripts" {
  expect studies().map(study => outline(study.value)) == [
    "sag 580, blackout 1260, cranking 3620, transfer 320, recovery 1680",
    "sag 120",
    "sag 580, blackout 1320, cranking 3780, transfer 300, recovery 960",
    "sag 580, blackout 1240, cranking 4240, transfer 340, recovery 1740",
    "sag 2000, cranking 4500, transfer 320, recovery 960",
    "sag 580, blackout 1280, cranking 4960, transfer 320, recovery 960",
    "sag 255, blackout 465, recovery 160",
    "sag 580, blackout 1300, cranking 5840, transfer 340, recovery 1700",
    "transfer 100, recovery 20",
    "sag 580, blackout 1260, cranking 6900, transfer 320, recovery 1780",
  ]
}

test "no sample has a warning" { expect studies().all(study => study.warnings.is_empty()) }
