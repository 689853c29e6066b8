// Each side is so many ducklings from so many eggs.
fn pairing(first: (Size, Size), second: (Size, Size)) -> Pairing {
  Pairing {
    name: "",
    first: Rate { part: first.0, whole: first.1 },
    second: Rate { part: second.0, whole: second.1 },
  }
}

expect compare([]) is none
expect compare([pairing((90, 100), (0, 0)), pairing((0, 0), (10, 100))]) is none

test "the better machine wins, though it got most of the weak flock's eggs" {
  // By plain totals, the first has 690 of 1,100 and the second has 850.
  found = compare([pairing((90, 100), (800, 1_000)), pairing((600, 1_000), (50, 100))]) else never
  expect found.first == 750_000 and found.second == 650_000
  expect found.matched_eggs == 200
}

test "a flock counts for its smaller number of eggs, and one that isn't shared is left out" {
  found = compare([
    pairing((270, 300), (400, 500)), pairing((100, 200), (20, 100)), pairing((0, 900), (0, 0)),
  ]) else never
  expect found.shared_count == 2 and found.matched_eggs == 400
  expect found.first == 800_000 and found.second == 650_000 and found.verdict is :second_behind
}

test "a verdict takes a large enough gap, on enough eggs" {
  (first, second, eggs, verdict) = each(
    (800, 751, 1_000, Verdict.level),
    (800, 750, 1_000, Verdict.second_behind),
    (750, 800, 1_000, Verdict.first_behind),
    (160, 160, 200, Verdict.level),
    (160, 160, 199, Verdict.too_early),
    (160, 140, 200, Verdict.too_early),
    (160, 139, 200, Verdict.second_behind),
    (49, 0, 49, Verdict.too_early),
    (50, 0, 50, Verdict.second_behind),
    (0, 1_000_000_000, 1_000_000_000, Verdict.first_behind),
  )
  expect compare([pairing((first, eggs), (second, eggs))])?.verdict == verdict
}

test "the rates match a plain weighted average" (drawn: List<(u8, u8, u8, u8)>) {
  var pairings = List<Pairing>(), weights = 0.0, first = 0.0, second = 0.0
  for (hatched, lost, other_hatched, other_lost) in drawn {
    (eggs, other_eggs) = (Int(hatched) + lost, Int(other_hatched) + other_lost)
    pairings.push(pairing((hatched, eggs), (other_hatched, other_eggs)))
    if eggs == 0 or other_eggs == 0 { continue }
    weight = F64(min(eggs, other_eggs))
    weights += weight
    first += weight * F64(hatched) / F64(eggs)
    second += weight * F64(other_hatched) / F64(other_eggs)
  }

  expect (compare(pairings) is none) == (weights == 0.0)
  found = compare(pairings) else return

  // The code rounds down twice, by under one in a million each time.
  expect (F64(found.first) - first / weights * 1e6).abs() < 2.0
  expect (F64(found.second) - second / weights * 1e6).abs() < 2.0
}
