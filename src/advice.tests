import ./reader

// Gold repeats every 45 cm, and green every 22.
fn advice_with(leeway: Str, trial_limit: Int = 1_000) -> Text {
  design = reader.read_design("""
    length 200
    pattern gold
      block a 45
    pattern green
      block a 10
      block plain 12 {leeway}
    strips gold green
    align 1 a with 2 a
    """)
  advise(design, trial_limit)
}

expect advice_with("adjustable 1 to 40")
  .contains("line 6: plain in pattern green, from 12 to 12.5 cm")

expect advice_with("adjustable 1 to 12").contains("from 12 to 5 cm")

expect advice_with("adjustable 9 to 12")
  .starts_with("No change to the adjustable blocks, in steps of 0.5 cm")

expect advice_with("adjustable 9 to 12.1").contains("in steps of 0.1 cm")
expect advice_with("").starts_with("No block is adjustable.")

expect advice_with("adjustable 1 to 12", trial_limit: 4)
  .starts_with("No change was found in 4 tries")
