// Judges what a method proposes for a design with the model's ranges. The solver decides whether
// each variation works, and is itself compared with the model in solver.tests.
import ./changes { Remedy }
import ./design { Design }
import ./model
import ./solver

// Expects a change that works if there's any, so even giving up has to mean that there's none.
pub fn expect_settled_if_possible(design: Design, remedy: Remedy) {
  if remedy is :settled(found) {
    changed = changes.apply(design, found)
    expect solver.solve(changed) is :solved(_) and changed.strip_beyond_warp() is none
  } else {
    expect model.variations(design).all(((varied, _)) => solver.solve(varied) is :stuck(_))
  }
}
