// Tells whether two names that people have typed are the same one.
import unicode

// Names that read the same have the same key, and one that shows nothing has an empty key.
pub fn key(name: Str) -> Text {
  var shown = ""
  for c in unicode.nfkc(name).chars {
    if unicode.digit_value(c) is some(digit) {
      shown.add("{digit}")
    } else if not unicode.is_default_ignorable(c) {
      shown.push_char(c)
    }
  }

  // The vowel แ is often typed as เ twice.
  spaced = unicode.words(shown).join(" ").replace("เเ", "แ")
  unicode.name_key(with_thai_marks_in_order(spaced))
}

// The marks on a Thai letter can be typed in any order, and one that's typed twice covers itself.
// By now ำ has been split into a mark and า, and a mark that follows those is the letter's too.
fn with_thai_marks_in_order(text: Str) -> Text {
  var ordered = "", marks = Set<Char>(), vowel_end = ""
  for c in text.chars {
    if c is '\u{e31}' | '\u{e34}'..='\u{e3a}' | '\u{e47}'..='\u{e4e}' {
      marks.add(c)
    } else if c == 'า' and marks.has('\u{e4d}') and vowel_end.is_empty() {
      vowel_end = "า"
    } else {
      ordered.add("{in_order(marks)}{vowel_end}{c}")
      marks.clear()
      vowel_end = ""
    }
  }

  ordered + in_order(marks) + vowel_end
}

fn in_order(marks: Set<Char>) -> Text { marks.map(c => "{c}").sorted().join("") }
