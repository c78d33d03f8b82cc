// How each outcome of the search is worded. What's offered is tested in offers.tests and
// promises.tests.
import ./reader

// Gold repeats every 45 cm, and green every 22.
fn advice_with(leeway: Str, trial_limit: Int = 1_000) -> Text {
  design = reader.read_design("""
    length 200
    pattern gold
      block a 45
    pattern green
      block a 10
      block plain 12 {leeway}
    strips gold green
    align 1 a with 2 a
    """)
  advise(design, trial_limit)
}

expect advice_with("adjustable 1 to 40")
  .contains("line 6: plain in pattern green, from 12 to 12.5 cm")

expect advice_with("adjustable 1 to 12").contains("from 12 to 5 cm")

expect advice_with("adjustable 9 to 12", repair.max_trials)
  .starts_with("No change to the adjustable blocks settles this.")

expect advice_with(each("adjustable 9 to 12", "adjustable 9 to 12.1"))
  .starts_with("No change to the adjustable blocks settles this.")

expect advice_with("adjustable 1 to 12", trial_limit: 4).contains("from 12 to 5 cm")
expect advice_with("").starts_with("No block is adjustable.")

// Nothing settles this, but with two alignments and two adjustable blocks that's hard to know.
fn hopeless_advice(leeway: Str, trial_limit: Int = 1_000) -> Text {
  design = reader.read_design("""
    length 200
    pattern gold
      block a 45
    pattern green
      block a 10 adjustable 10 to 10.5
      block plain 11 {leeway}
    strips gold green
    align 1 a with 2 a
    align 1 a end with 2 a
    """)
  advise(design, trial_limit)
}

expect hopeless_advice("adjustable 9 to 11").starts_with("""
  No change to the adjustable blocks, in steps of 0.0625 cm, settles this.
  No finer change was found before the search gave up, though there may be one.
  """)

expect hopeless_advice("adjustable 11 to 11.1").contains("in steps of 0.0125 cm")

expect hopeless_advice("adjustable 9 to 11", trial_limit: 4)
  .starts_with("No change was found before the search gave up")
