// What became of the eggs on a tray.

// No real tray comes near the limit, which is there to catch a slip of the finger.
pub type EggsSet = Int where 1 <= it <= 10_000, "Enter a number from 1 to 10,000."
pub type EggCount = Int where 0 <= it <= 10_000, "Enter a number from 0 to 10,000."

pub data Counts { set: EggsSet, infertile: EggCount, broken: EggCount, hatched: EggCount }
  where infertile + broken + hatched <= set,
    "Infertile, broken and hatched eggs can't add up to more than the eggs set."

// The counts of any number of trays, added up.
pub data Tally {
  trays: Size = 0,
  set: Size = 0,
  infertile: Size = 0,
  broken: Size = 0,
  hatched: Size = 0,
} where infertile + broken + hatched <= set

pub fn Tally.of(counts: Counts) -> Tally {
  Counts { set, infertile, broken, hatched } = counts
  Tally { trays: 1, set, infertile, broken, hatched }
}

pub fn Tally.plus(self, other: Tally) -> Tally {
  Tally {
    trays: @trays + other.trays,
    set: @set + other.set,
    infertile: @infertile + other.infertile,
    broken: @broken + other.broken,
    hatched: @hatched + other.hatched,
  }
}

pub fn Tally.sum(tallies: [Tally]) -> Tally {
  claim result.is_sum_of(tallies)

  var total = Tally {}
  for tally in tallies { total = total.plus(tally) }
  total
}

pub spec fn Tally.is_sum_of(self, tallies: [Tally]) -> Bool {
  @trays == tallies.sum(it => it.trays)
    and @set == tallies.sum(it => it.set)
    and @infertile == tallies.sum(it => it.infertile)
    and @broken == tallies.sum(it => it.broken)
    and @hatched == tallies.sum(it => it.hatched)
}

// An unhatched egg was fertile and stayed whole, but gave no duckling.
pub type Fate = hatched | unhatched | broken | infertile

pub fn Tally.count(self, fate: Fate) -> Size {
  match fate {
    :hatched => @hatched
    :unhatched => @set - @infertile - @broken - @hatched
    :broken => @broken
    :infertile => @infertile
  }
}

// So many eggs out of so many. With a `whole` of 0, there's no rate to speak of.
pub data Rate { part: Size, whole: Size } where part <= whole

// Rates are compared as whole numbers, which proofs can be exact about.
pub const million = 1_000_000

pub fn Rate.per_million(self) -> Int {
  if @whole == 0 { 0 } else { @part * million / @whole }
}

// An incubator is judged by these two, so they leave the infertile eggs out.
pub fn Tally.hatch_rate(self) -> Rate { Rate { part: @hatched, whole: @set - @infertile } }
pub fn Tally.breakage(self) -> Rate { Rate { part: @broken, whole: @set - @infertile } }

// A flock is judged by these two.
pub fn Tally.fertility(self) -> Rate { Rate { part: @set - @infertile, whole: @set } }
pub fn Tally.hatch_of_set(self) -> Rate { Rate { part: @hatched, whole: @set } }
