// What became of the eggs on a tray.

// No real tray comes near the limit, which is there to catch a slip of the finger.
pub type EggsSet = Int where 1 <= it <= 10_000, "Enter a number from 1 to 10,000."
pub type EggCount = Int where 0 <= it <= 10_000, "Enter a number from 0 to 10,000."

pub data Counts { set: EggsSet, infertile: EggCount, broken: EggCount, hatched: EggCount }
  where infertile + broken + hatched <= set,
    "Infertile, broken and hatched eggs can't add up to more than the eggs set."
