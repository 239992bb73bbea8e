// The chemical elements up to uranium, the heaviest that has been used in a pigment.
import ./lists

// These are in order of atomic number.
pub table Element | symbol: Str {
  hydrogen        | "H"
  helium          | "He"
  lithium         | "Li"
  beryllium       | "Be"
  boron           | "B"
  carbon          | "C"
  nitrogen        | "N"
  oxygen          | "O"
  fluorine        | "F"
  neon            | "Ne"
  sodium          | "Na"
  magnesium       | "Mg"
  aluminum        | "Al"
  silicon         | "Si"
  phosphorus      | "P"
  sulfur          | "S"
  chlorine        | "Cl"
  argon           | "Ar"
  potassium       | "K"
  calcium         | "Ca"
  scandium        | "Sc"
  titanium        | "Ti"
  vanadium        | "V"
  chromium        | "Cr"
  manganese       | "Mn"
  iron            | "Fe"
  cobalt          | "Co"
  nickel          | "Ni"
  copper          | "Cu"
  zinc            | "Zn"
  gallium         | "Ga"
  germanium       | "Ge"
  arsenic         | "As"
  selenium        | "Se"
  bromine         | "Br"
  krypton         | "Kr"
  rubidium        | "Rb"
  strontium       | "Sr"
  yttrium         | "Y"
  zirconium       | "Zr"
  niobium         | "Nb"
  molybdenum      | "Mo"
  technetium      | "Tc"
  ruthenium       | "Ru"
  rhodium         | "Rh"
  palladium       | "Pd"
  silver          | "Ag"
  cadmium         | "Cd"
  indium          | "In"
  tin             | "Sn"
  antimony        | "Sb"
  tellurium       | "Te"
  iodine          | "I"
  xenon           | "Xe"
  cesium          | "Cs"
  barium          | "Ba"
  lanthanum       | "La"
  cerium          | "Ce"
  praseodymium    | "Pr"
  neodymium       | "Nd"
  promethium      | "Pm"
  samarium        | "Sm"
  europium        | "Eu"
  gadolinium      | "Gd"
  terbium         | "Tb"
  dysprosium      | "Dy"
  holmium         | "Ho"
  erbium          | "Er"
  thulium         | "Tm"
  ytterbium       | "Yb"
  lutetium        | "Lu"
  hafnium         | "Hf"
  tantalum        | "Ta"
  tungsten        | "W"
  rhenium         | "Re"
  osmium          | "Os"
  iridium         | "Ir"
  platinum        | "Pt"
  gold            | "Au"
  mercury         | "Hg"
  thallium        | "Tl"
  lead            | "Pb"
  bismuth         | "Bi"
  polonium        | "Po"
  astatine        | "At"
  radon           | "Rn"
  francium        | "Fr"
  radium          | "Ra"
  actinium        | "Ac"
  thorium         | "Th"
  protactinium    | "Pa"
  uranium         | "U"
}

// Returns the elements that pass a test, lightest first.
pub fn elements_where(passes: fn(Element) -> Bool) -> List<Element> {
  claim every element: Element { result.has(element) == passes(element) }
  claim result.all_distinct(element => element) and result.size == Element.all.count(passes)

  prove every element: Element { Element.all.has(element) }
  proof lists.filter_keeps_distinct(Element.all, passes, element => element)
  Element.all.filter(passes)
}

pub fn Element.number(self) -> Int { Int(self) + 1 }

// The name as it begins a sentence, such as "Lead".
pub fn Element.title(self) -> Text { "{@name[..1].upper_ascii()}{@name[1..]}" }

// Returns the element's row and column in the periodic table, from 1. The lanthanides and the
// actinides are below the rest, in rows 8 and 9.
pub fn Element.place(self) -> (Int, Int) {
  number = @number()
  match number {
    1 => (1, 1)
    2 => (1, 18)
    3..=4 => (2, number - 2)
    5..=10 => (2, number + 8)
    11..=12 => (3, number - 10)
    13..=18 => (3, number)
    19..=36 => (4, number - 18)
    37..=54 => (5, number - 36)
    55..=56 => (6, number - 54)
    57..=71 => (8, number - 54)
    72..=86 => (6, number - 68)
    87..=88 => (7, number - 86)
    else => (9, number - 86)
  }
}

test "the elements are where a chemist expects them" {
  expect Element.lead.number() == 82 and Element.lead.title() == "Lead"
  expect Element.boron.place() == (2, 13) and Element.aluminum.place() == (3, 13)
  expect Element.iron.place() == (4, 8) and Element.tin.place() == (5, 14)
  expect Element.mercury.place() == (6, 12) and Element.uranium.place() == (9, 6)
  expect Set.of(Element.all.map(element => element.place())).size == 92
}
