import sim
import ./grid { Grid }
import ./job { Plan }
import ./samples { deposit, point, square }

test "a turn that panics fails its run, and isn't tried forever" {
  sim.allow_panics(1)
  plan = Plan { grid: Grid(point(0.0, 0.0), 1, 1, 1), shape: none, bin_count: 1, max_distance: 1.0 }
  inputs = Frozen.of(Inputs { plan, sites: deposit(3), edge: square(1.0) })
  step = compute_step("run", inputs, plan.first_stage(), () => panic("a bug"))
  expect step.turn.next == :failed(:crashed)
}
