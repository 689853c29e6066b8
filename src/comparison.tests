// Each side is so many ducklings from so many eggs.
fn pairing(first: (Size, Size), second: (Size, Size), flock: Str = "north") -> Pairing {
  Pairing {
    group: Group { id: flock, month: time.YearMonth { year: 2027, month: 1 } },
    first: Rate { part: first.0, whole: first.1 },
    second: Rate { part: second.0, whole: second.1 },
  }
}

expect compare([]) is none
expect compare([pairing((90, 100), (0, 0)), pairing((0, 0), (10, 100))]) is none

test "the better machine wins, though it got most of the weak flock's eggs" {
  // By plain totals, the first has 690 of 1,100 and the second has 850.
  compared =
    compare([pairing((90, 100), (800, 1_000)), pairing((600, 1_000), (50, 100))]) else never
  expect compared.first == 750_000 and compared.second == 650_000
  expect compared.matched_eggs == 200
}

test "a flock counts for its smaller number of eggs, and one that isn't shared is left out" {
  compared = compare([
    pairing((270, 300), (400, 500)),
    pairing((100, 200), (20, 100), flock: "south"),
    pairing((0, 900), (0, 0), flock: "west"),
  ]) else never
  expect compared.shared_count == 2 and compared.matched_eggs == 400
  expect compared.first == 800_000
    and compared.second == 650_000
    and compared.verdict is :second_behind
}

test "a verdict takes a large enough gap, on enough eggs" {
  (first, second, eggs, verdict) = each(
    (800, 751, 1_000, Verdict.level),
    (800, 750, 1_000, Verdict.too_early),
    (2_000, 1_876, 2_500, Verdict.level),
    (2_000, 1_875, 2_500, Verdict.second_behind),
    (1_875, 2_000, 2_500, Verdict.first_behind),
    (160, 160, 200, Verdict.level),
    (160, 160, 199, Verdict.too_early),
    (160, 126, 200, Verdict.too_early),
    (160, 125, 200, Verdict.second_behind),
    (49, 0, 49, Verdict.too_early),
    (50, 0, 50, Verdict.second_behind),
    (0, 1_000_000_000, 1_000_000_000, Verdict.first_behind),
  )
  expect compare([pairing((first, eggs), (second, eggs))])?.verdict == verdict
}

test "the limits apply to all the shared flocks together, and to no other flock" {
  // Each is the two sides' ducklings, and the eggs that both had.
  (north, south, verdict) = each(
    ((25, 0, 25), (25, 0, 25), Verdict.second_behind),
    ((25, 0, 25), (24, 0, 24), Verdict.too_early),
    ((90, 90, 100), (50, 50, 100), Verdict.level),
    ((90, 90, 100), (50, 50, 99), Verdict.too_early),
    ((90, 50, 100), (50, 90, 100), Verdict.level),
    ((90, 61, 100), (50, 45, 100), Verdict.too_early),
    ((90, 61, 100), (50, 44, 100), Verdict.second_behind),
    ((1_750, 1_750, 2_000), (250, 374, 500), Verdict.level),
    ((1_750, 1_750, 2_000), (250, 375, 500), Verdict.first_behind),
  )
  compared = compare([
    pairing((north.0, north.2), (north.1, north.2)),
    pairing((0, 5_000), (0, 0)),
    pairing((south.0 * 7, south.2 * 7), (south.1, south.2)),  // The extra eggs aren't matched.
  ])
  expect compared?.verdict == verdict
}

test "a gap that's exactly on a limit isn't rounded across it" {
  // 75% against 70% is 5 points.
  on_five =
    compare([pairing((1_200, 1_800), (1_080, 1_800)), pairing((1_500, 1_800), (1_440, 1_800))])
  expect on_five?.verdict == :second_behind

  // 90 of 1,350 is √(6 ÷ 1,350), and so is no more than chance.
  expect compare([pairing((990, 1_350), (900, 1_350))])?.verdict == :too_early

  // 5 points on 2,400 eggs is on both limits. It's too wide to be level, and no more than chance.
  expect compare(List.filled(600, pairing((3, 4), (4, 5))))?.verdict == :too_early
  expect plain_verdict(each(-5.0, 5.0), 2_400.0) == :too_early
}

// Both sides have the same eggs here, so the rule can be put in whole ducklings, with no rounding.
test "the verdict is exact for each small lead, on up to 2,800 eggs from two flocks" {
  // In millionths, these four leads come within 0.0002 points of the limit, and so count as on it.
  on_the_limit = [(107, 1_908), (109, 1_980), (115, 2_204), (119, 2_360)]
  for eggs in 6..=2_800 {
    (north, south) = (eggs / 3, eggs - eggs / 3)
    for lead in 0..=min(eggs * 2 / 5, 142) {
      is_wide = lead * 20 >= eggs
      is_beyond_chance = lead * lead > 6 * eggs and not on_the_limit.has((lead, eggs))
      verdict: Verdict = if is_wide and eggs >= 50 and is_beyond_chance {
        :first_behind
      } else if not is_wide and eggs >= 200 {
        :level
      } else {
        :too_early
      }

      compared = compare([
        pairing((north / 3, north), (north / 3 + lead / 3, north)),
        pairing((south / 2, south), (south / 2 + lead - lead / 3, south)),
      ])
      expect compared?.verdict == verdict
    }
  }
}

// The gap is how far ahead the first side is, in points.
fn plain_verdict(gap: F64, eggs: F64) -> Verdict {
  if gap.abs() >= 5.0 and eggs >= 50.0 and gap.abs() / 100.0 > (6.0 / eggs).sqrt() {
    return if gap < 0.0 { :first_behind } else { :second_behind }
  }

  if gap.abs() < 5.0 and eggs >= 200.0 { :level } else { :too_early }
}

test "the rates and the verdict match a plain weighted average" (drawn: List<(u8, u8, u8, u8)>) {
  var pairings = List<Pairing>(), weights = 0.0, first = 0.0, second = 0.0
  for (hatched, lost, other_hatched, other_lost) in drawn {
    (eggs, other_eggs) = (Int(hatched) + lost, Int(other_hatched) + other_lost)
    pairings.push(pairing((hatched, eggs), (other_hatched, other_eggs)))
    if eggs == 0 or other_eggs == 0 { continue }
    weight = F64(min(eggs, other_eggs))
    weights += weight
    first += weight * F64(hatched) / F64(eggs)
    second += weight * F64(other_hatched) / F64(other_eggs)
  }

  expect (compare(pairings) is none) == (weights == 0.0)
  compared = compare(pairings) else return

  // The code rounds down twice, by under one in a million each time.
  expect (F64(compared.first) - first / weights * 1e6).abs() < 2.0
  expect (F64(compared.second) - second / weights * 1e6).abs() < 2.0

  // That, and the allowance for it, can put a gap that's very near a limit on its other side.
  gap = (first - second) / weights * 100.0
  (low, high) = (gap - 0.0004, gap + 0.0004)

  // On 2,400 eggs both limits are 5 points, so that one gap has a verdict that neither side of it
  // has.
  near = [low, high, -5.0, 5.0].filter(it => low <= it <= high)
  expect near.any(it => compared.verdict == plain_verdict(it, weights))
}
