import sim
import ./helpers { sample_tray }
import ./state { Entry, EntryDetails }

// Each row has the ways to type one piece of a name. Some rows differ by as little as a tone mark.
const pieces: List<List<Text>> = [
  ["a", "A", "ａ"],
  ["b"],
  ["a b", "A  b", "a\u{a0}b", "a\tB"],
  ["1", "๑", "１"],
  ["2", "๒"],
  ["e"],
  ["é", "e\u{301}", "É"],
  ["แด", "เเด"],
  ["เด"],
  ["นา"],
  ["นำ", "น\u{e4d}า"],
  ["น้ำ", "น\u{e4d}\u{e49}า", "น\u{e49}\u{e4d}า"],
  ["ที่", "ท\u{e48}\u{e35}", "ท\u{e35}\u{e48}\u{e48}", "ท\u{e35}\u{e35}\u{e48}"],
  ["ที้"],
  ["ฝู่", "ฝ\u{e48}\u{e39}"],
]

const unseen: List<Text> = ["", "\u{200b}", "\u{200e}", "\u{ad}", "\u{feff}"]
const margins: List<Text> = ["", " ", "\u{a0}", "\u{200b} ", " \u{200b}"]

// Three pieces fit in a label, however they're typed.
type Name = List<u8> where 1 <= it.size <= 3

fn as_read(name: Name) -> Text { name.map(it => pieces[Int(it) % pieces.size][0]).join("") }

fn as_typed(name: Name) -> Text {
  var typed = Text(sim.one_of(margins))
  for number in name {
    typed.add(sim.one_of(pieces[Int(number) % pieces.size]))
    typed.add(sim.one_of(unseen))
  }

  typed + sim.one_of(margins)
}

fn flock(name: Str) -> Entry {
  Entry { kind: :flock, details: EntryDetails { name, note: "" } }
}

test "two labels, or two names, are the same exactly when they read the same" (
  name: Name,
  other: Name,
) {
  second = if each(true, false) { name } else { other }
  (first_typed, second_typed) = (as_typed(name), as_typed(second))
  is_same = as_read(name) == as_read(second)
  expect (sample_tray(first_typed).identity() == sample_tray(second_typed).identity()) == is_same
  expect (flock(first_typed).name_key() == flock(second_typed).name_key()) == is_same
}

test "each way to type a piece matches its own row, and no other" {
  ways = pieces.flat_map(row => row.map(way => (copy row[0], copy way)))
  for (read_as, typed) in ways {
    for (other_read_as, other_typed) in ways {
      expect (sample_tray(typed).identity() == sample_tray(other_typed).identity())
        == (read_as == other_read_as)
    }
  }
}

const tones: List<Text> = ["", "\u{e48}", "\u{e49}", "\u{e4a}", "\u{e4b}", "\u{e4c}"]

// These are the vowels that are written above or below a letter, wholly or in part. The last is ำ,
// which can also be typed as its two halves.
const vowels: List<List<Text>> = [
  [], ["\u{e31}"], ["\u{e34}"], ["\u{e35}"], ["\u{e36}"], ["\u{e37}"], ["\u{e38}"], ["\u{e39}"],
  ["\u{e47}"], ["\u{e4d}"], ["\u{e33}"], ["\u{e4d}", "\u{e32}"],
]

// Gives each way to type the letter and the vowel's keys, with the tone mark once or twice anywhere
// after the letter.
fn ways_to_type(vowel: [Text], tone: Str) -> List<Text> {
  var ways = List<Text>()
  for first in 0..=vowel.size {
    ways.push("น{vowel[..first].join("")}{tone}{vowel[first..].join("")}")
    for second in first..=vowel.size {
      parts = [vowel[..first].join(""), vowel[first..second].join(""), vowel[second..].join("")]
      ways.push("น{parts.join(tone)}")
    }
  }

  ways
}

test "a Thai syllable is the same wherever its tone mark is typed, and differs from every other" {
  var read_as = Map<Text, Text>()
  for ending in ["", "1", "น้ำ", "า"] {
    for vowel in vowels {
      for tone in tones {
        // With the tone mark first, the text is the same whichever way ำ is typed.
        written = unicode.nfkc("น{tone}{vowel.join("")}{ending}")
        for way in ways_to_type(vowel, tone) { expect key(way + ending) == key(written) }
        expect read_as.get_or_insert(key(written), written) == written
      }
    }
  }
}

test "a tone mark stays with its own syllable" {
  expect key("น้ำนำ") != key("นำน้ำ") and key("นำ้นำ") != key("นำนำ้")
}
