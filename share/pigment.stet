// What the lab knows about a pigment.
import unicode
import ./elements { Element }

// A form shows the message that follows each `where`.
pub type PigmentName = Text
  where not it.is_blank() and it.char_count() <= 60, "Enter a name of up to 60 characters."

// Two names with the same key read alike. It ignores case, runs of spaces, ligatures, the length of
// a dash and invisible characters, all of which come with a name that's pasted from an article.
pub fn reading_key(name: Str) -> Text {
  var visible = ""
  for character in unicode.name_key(name).chars {
    if unicode.category(character) is :dash_punctuation {
      visible.push('-')
    } else if not unicode.is_default_ignorable(character) {
      visible.push_char(character)
    }
  }

  unicode.words(unicode.nfkc(visible)).join(" ")
}

// The types of names can't refuse these, since some have been saved.
pub fn looks_blank(name: Str) -> Bool { reading_key(name).is_empty() }

pub type Formula = Text where it.char_count() <= 80, "Keep the formula to 80 characters."

pub type Color = Text where is_hex_color(it), "Choose a color."

pub type Composition = List<Element>
  where not it.is_empty() and Set.of(it).size == it.size, "Choose at least one element."

// Only `elements` affects what's concluded. The formula and the color are for people to read.
pub data Pigment {
  key id: Text,
  name: PigmentName,
  formula: Formula,
  color: Color,
  elements: Composition,
}

pub fn is_hex_color(text: Str) -> Bool {
  text.size == 7 and text[0] == '#' and text.bytes[1..].all(digit => digit.to_digit(16) is not none)
}
