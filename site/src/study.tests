// From waves to the losses that are listed.
import ./rules/supply { Loss }
import ./scenes { Dip, Scene }

// These are the only losses, in this order, and each is as long as given to within a cycle.
fn expect_losses(scene: Scene, expected: [(Loss, F64)]) {
  event = scene.entry().event else panic("an entry was checked for its event")
  listed = event.losses.filter(run => run.label != :nothing)
  expect listed.map(run => run.label) == expected.map(loss => loss.0)
  for i, run in listed { expect F64(run.span.ms()).is_near(expected[i].1, 20.0) }
  expect event.stages.any(run => run.label == :blackout)
    == expected.any(loss => loss.0 == :all_three)
}

test "30 ms without all three wires is a power cut, wherever in a cycle it begins" {
  for step in 0..=40 {
    from = 501.0 + F64(step) / 2.0
    scene = Scene { ms: 2000.0, dips: [Dip { from, to: from + 30.0 }] }
    expect scene.entry().headline() == "Power cut, no changeover"
    expect_losses(scene, [(:all_three, 30.0)])
  }
}

test "a long cut lists no lone wire before it" {
  expect_losses(Scene { ms: 2300.0, dips: [Dip { from: 501.0, to: 801.0 }] }, [(:all_three, 300.0)])
}

test "a short break on one wire is that wire's loss, and no blackout" {
  scene = Scene { ms: 2000.0, dips: [Dip { from: 505.0, to: 535.0, wires: [:l2] }] }
  expect scene.entry().headline() == "L2 alone lost, no changeover"
  expect_losses(scene, [(:one(:l2), 30.0)])
}

test "a wire that goes two cycles before the others is listed alone" {
  dips = [Dip { from: 500.0, to: 840.0, wires: [:l2] }, Dip { from: 540.0, to: 840.0 }]
  expect_losses(Scene { ms: 2300.0, dips }, [(:one(:l2), 40.0), (:all_three, 300.0)])
}
