// How pigments and elements look, wherever they're shown.
import ../../share/elements { Element }
import ../../share/pigment { Color, Pigment }
import ../../share/reasoning { Outcome }

pub view Swatch(color: Color) {
  <span
    class="swatch"
    style.background-color="rgb({channel(color, 0)} {channel(color, 1)} {channel(color, 2)})"
  ></span>
}

fn channel(color: Color, index: Int) -> Int {
  color[1 + 2 * index..3 + 2 * index].parse_digits(16) else panic("a color is in hex")
}

pub view PigmentLabel(pigment: Pigment) {
  <span class="pigment-label"><Swatch color={pigment.color}/>{pigment.name}</span>
}

pub view Symbol(element: Element, ...span) {
  <span class="symbol" data-tip={element.title()} ...>{element.symbol}</span>
}

// Chemists write a pigment's metal first, and that's nearly always its heaviest element.
pub fn heaviest_first(elements: [Element]) -> List<Element> {
  elements.sorted_by(element => -element.number())
}

pub table outcome_title(outcome: Outcome) -> Str {
  :found        => "Found"
  :absent       => "Absent"
  :not_testable => "Not testable"
}

// Gives "lead, tin and iron".
pub fn names_of(elements: [Element]) -> Text {
  var names = heaviest_first(elements).map(element => Text(element.name))
  last = names.pop() else return ""
  if names.is_empty() { last } else { "{names.join(", ")} and {last}" }
}

// Lays out a `tile` for each element. On a phone the tiles just wrap, with the `usual` ones first.
pub view PeriodicTable(tile: view(Element), usual: [Element] = []) {
  <div class="periodic-table">
    for element in Element.all key element {
      (row, column) = element.place()
      <div class.usual={usual.has(element)} style.--row="{row}" style.--column="{column}">
        tile(element)
      </div>
    }
  </div>
}
