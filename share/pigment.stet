// What the lab knows about a pigment.
import unicode
import ./elements { Element }

// A form shows the message that follows each `where`.
pub type PigmentName = Text
  where not it.is_blank() and it.char_count() <= 60, "Enter a name of up to 60 characters."

// Two names with the same key read alike. It ignores case, runs of spaces, ligatures, the kind of
// dash, apostrophe or quotation mark, and invisible characters, all of which come with a name
// that's pasted from an article.
pub fn reading_key(name: Str) -> Text {
  // NFKC takes ´ apart, and turns other characters into ` or a minus sign, so this does both sides.
  normal = unicode.nfkc(with_plain_marks(unicode.name_key(name)))
  unicode.words(with_plain_marks(normal)).join(" ")
}

fn with_plain_marks(name: Str) -> Text {
  var plain = ""
  for character in name.chars {
    match character {
      '\u{2019}' | '\u{2018}' | '\u{2bc}' | '\u{b4}' | '`' => plain.add("'")
      '\u{201c}'..='\u{201f}' => plain.add("\"")
      '\u{2212}' => plain.add("-")

      // The last is a blank Braille cell.
      '\t'..='\r' | '\u{85}' | '\u{2800}' => plain.add(" ")
      else => match unicode.category(character) {
        :dash_punctuation => plain.add("-")
        :control => {}
        else => if not unicode.is_default_ignorable(character) { plain.push_char(character) }
      }
    }
  }

  plain
}

// The types of names can't refuse these, since some have been saved.
pub fn looks_blank(name: Str) -> Bool { reading_key(name).is_empty() }

pub type Formula = Text where it.char_count() <= 80, "Keep the formula to 80 characters."

pub type Color = Text where is_hex_color(it), "Choose a color."

pub type Composition = List<Element>
  where not it.is_empty() and Set.of(it).size == it.size, "Choose at least one element."

// Only `elements` affects what's concluded. The formula and the color are for people to read.
pub data Pigment {
  key id: Text,
  name: PigmentName,
  formula: Formula,
  color: Color,
  elements: Composition,
}

pub fn is_hex_color(text: Str) -> Bool {
  text.size == 7 and text[0] == '#' and text.bytes[1..].all(digit => digit.to_digit(16) is not none)
}
