// What the lab knows about a pigment.
import ./elements { Element }

// A form shows the message that follows each `where`.
pub type PigmentName = Text
  where not it.is_blank() and it.char_count() <= 60, "Enter a name of up to 60 characters."

pub type Formula = Text where it.char_count() <= 80, "Keep the formula to 80 characters."

pub type Color = Text where is_hex_color(it), "Choose a color."

pub type Composition = List<Element>
  where not it.is_empty() and Set.of(it).size == it.size, "Choose at least one element."

// Only `elements` affects what's concluded. The formula and the color are for people to read.
pub data Pigment {
  key id: Text,
  name: PigmentName,
  formula: Formula,
  color: Color,
  elements: Composition,
}

pub fn is_hex_color(text: Str) -> Bool {
  text.size == 7 and text[0] == '#' and text.bytes[1..].all(digit => digit.to_digit(16) is not none)
}
