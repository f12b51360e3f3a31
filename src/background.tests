import sim

test "a turn that panics fails its run, and isn't tried forever" {
  sim.allow_panics(1)
  expect compute_turn("run", () => panic("a bug")).next == :failed(:crashed)
}
