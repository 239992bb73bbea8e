// The words for places: a spot's layers, the whole spot, and where it is on the picture.
import ../../src/spots { Details }
import ../../src/studies { Spot }

// Gives "Paint", or "Whole spot".
pub fn layer_title(spot: Spot, layer: Int?) -> Text {
  number = layer else return "Whole spot"

  // The findings and the layers come from two queries, so one may be a moment ahead.
  spot.layers.first_where(it => it.number == number)?.name else "…"
}

// Gives " in Paint", or " in the whole spot". That goes without saying if it has no layers.
pub fn in_layer(spot: Spot, layer: Int?) -> Text {
  if layer is none and spot.layers.is_empty() { "" } else { " in {place_name(spot, layer)}" }
}

// Gives "Paint", or "the whole spot".
pub fn place_name(spot: Spot, layer: Int?) -> Text {
  if layer is none { "the whole spot" } else { layer_title(spot, layer) }
}

// Gives the whole spot, and then its layers from the surface down.
pub fn places_at(spot: Spot) -> List<Int?> { [none] + spot.layers.map(layer => some(layer.number)) }

// Gives "25% across, 12.5% down".
pub fn position_of(spot: Details) -> Text {
  "{percent(spot.across)} across, {percent(spot.down)} down"
}

fn percent(thousandths: Int) -> Text { "{F64(thousandths) / 10.0}%" }
