import ./reasoning { reports_of }
import ./samples { ids, palette }
import ./strata { observed_in }

test "each place has its own pigments and its own flags" {
  all = observed_in(1, reports_of(found: [:mercury], absent: [:sulfur]))
    + observed_in(2, reports_of(found: [:copper]))
  places = [none, some(1), some(2)].map(layer => Conclusions(all, layer, palette()))
  expect places.map(it => ids(it.ruled_out())) == [[], ["Orpiment", "Vermilion"], []]
  expect places.map(it => ids(it.marked())) == [["Azurite"], [], ["Azurite"]]
  expect places.map(it => copy it.flagged) == [[Element.mercury], [:mercury], []]
}
