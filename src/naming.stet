// When two names read alike, and when one is blank. No account or pigment, and no layer at a spot,
// is named like another. None of those is left blank, and nor is a painting's title or a spot's
// description.
import unicode

// Two names with the same key read alike. It ignores case, runs of spaces, ligatures, the kind of
// dash, apostrophe or quotation mark, and invisible characters, all of which come with a name
// that's pasted from an article.
pub fn reading_key(name: Str) -> Text {
  // NFKC takes ´ apart, and turns other characters into ` or a minus sign, so this does both sides.
  normal = unicode.nfkc(with_plain_marks(unicode.name_key(name)))
  unicode.words(with_plain_marks(normal)).join(" ")
}

fn with_plain_marks(name: Str) -> Text {
  var plain = ""
  for character in name.chars {
    match character {
      '\u{2019}' | '\u{2018}' | '\u{2bc}' | '\u{b4}' | '`' => plain.add("'")
      '\u{201c}'..='\u{201f}' => plain.add("\"")
      '\u{2212}' => plain.add("-")

      // The last is a blank Braille cell.
      '\t'..='\r' | '\u{85}' | '\u{2800}' => plain.add(" ")
      else => match unicode.category(character) {
        :dash_punctuation => plain.add("-")
        :control => {}
        else => if not unicode.is_default_ignorable(character) { plain.push_char(character) }
      }
    }
  }

  plain
}

// The types of names can't refuse these, since some have been saved.
pub fn looks_blank(name: Str) -> Bool { reading_key(name).is_empty() }
