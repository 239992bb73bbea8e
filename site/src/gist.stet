// The found elements, marked pigments and warnings of a spot or a layer, for one row.
import icons { Icon }
import ../../share/conclusions { Conclusions }
import ../../share/elements { Element }
import ../../share/pigment { Pigment }
import ../../share/reasoning
import ../../share/strata
import ../../src/studies { Spot }
import ./paint { PigmentLabel, Symbol, heaviest_first, names_of }
import ./places { in_layer }

// A row that has no rows for its layers beside it `warns_of_layers` too.
pub view Gist(spot: Spot, concluded: Conclusions, warns_of_layers: Bool = false) {
  live found = concluded.elements_with(:found)
  live marked = concluded.marked()
  live warnings = if warns_of_layers {
    warnings_anywhere(spot, concluded.candidates)
  } else {
    warnings_at(spot, concluded)
  }

  <span class="symbols">
    for element in heaviest_first(@found) key element {
      <Symbol
        element={element}
        class="found"
        class.unexplained={@warnings.unexplained.any(it => it.elements.has(element))}
      />
    }
  </span>
  for pigment in @marked {
    <span class="marked" data-tip="Alone explains a finding">
      <PigmentLabel pigment={pigment}/><Icon name={icons.star}/>
    </span>
  }
  for i, warning in @warnings.undecided if not warning.elements.is_empty() key i {
    <span class="badge warning">"Undecided{warning.place}: {names_of(warning.elements)}"</span>
  }
  for i, warning in @warnings.unexplained if not warning.elements.is_empty() key i {
    <span class="badge danger">"Unexplained{warning.place}: {names_of(warning.elements)}"</span>
  }
}

// `place` is what `in_layer` gives, or is empty if that goes without saying.
data Warning { place: Text = "", elements: List<Element> }
data Warnings { undecided: List<Warning>, unexplained: List<Warning> }

// The whole spot's flags name the layers that they come from.
fn warnings_at(spot: Spot, concluded: Conclusions) -> Warnings {
  Warnings {
    undecided: [Warning { elements: concluded.elements_with(:undecided) }],
    unexplained: if concluded.layer is none {
      flags_by_layer(spot, concluded.flagged, concluded.candidates)
    } else {
      [Warning { elements: concluded.flagged }]
    },
  }
}

fn warnings_anywhere(spot: Spot, candidates: [Pigment]) -> Warnings {
  all = spot.observations
  Warnings {
    undecided: by_layer(
      spot,
      strata.undecided_somewhere(all),
      layer => reasoning.elements_with(strata.reports_for(all, layer), :undecided),
    ),
    unexplained: flags_by_layer(spot, strata.unexplained_somewhere(all, candidates), candidates),
  }
}

fn flags_by_layer(spot: Spot, elements: [Element], candidates: [Pigment]) -> List<Warning> {
  by_layer(spot, elements, layer => strata.flagged_in(spot.observations, layer, candidates))
}

// Puts each element under the layers that warn of it, or under the whole spot if none does.
fn by_layer(
  spot: Spot,
  elements: [Element],
  warned_of_in: fn(Int) -> List<Element>,
) -> List<Warning> {
  if elements.is_empty() { return [] }
  layers = spot.layers.map(layer => Warning {
    place: in_layer(spot, layer.number),
    elements: warned_of_in(layer.number).filter(element => elements.has(element)),
  })

  rest = elements.filter(element => not layers.any(it => it.elements.has(element)))
  [Warning { place: in_layer(spot, none), elements: rest }] + layers
}
