// A spot's layers, drawn from the surface down, for choosing whose conclusions are shown.
import icons { Icon }
import widgets/tabs
import ../../share/conclusions { Conclusions }
import ../../share/pigment { Pigment }
import ../../share/strata
import ../../src/findings { RecordedMeasurement }
import ../../src/studies { Spot, Study }
import ./gist { Gist }
import ./layer_forms { AddLayer, LayerMenu }
import ./paint { names_of }
import ./places { layer_title, places_at }

// The children are the conclusions for what's `viewed`.
pub view Stack(
  study: Study,
  spot: Spot,
  measurements: List<RecordedMeasurement>,
  viewed: Int?,
  on.choose: Int?,
  children: view(),
) {
  live choices = places_at(spot)
  live not_placed = strata.not_placed(spot.observations)

  <div class="row">
    if spot.layers.is_empty() {
      <small class="muted">"No layers are listed here."</small>
    } else {
      <h2>{spot.layers.size.with_noun("layer", "layers")}</h2>
      <small class="muted">"from the surface down"</small>
    }
    <AddLayer painting_id={study.painting.id} spot={spot}/>
  </div>
  if spot.layers.is_empty() {
    children()
    return
  }

  <div class="strata">
    <tabs.Tabs
      id="layers"
      aria-label="The whole spot, and its layers from the surface down"
      items={@choices}
      selected={viewed}
      is_vertical={true}
      on.select={on.choose(value)}
    >
      view label(layer) {
        <Band spot={spot} layer={layer} candidates={study.candidates}/>
      }
    </tabs.Tabs>
  </div>
  if not @not_placed.is_empty() {
    <p class="row not-placed">
      <Icon name={icons.layers}/>
      <span>"Found, but not placed in a layer: {names_of(@not_placed)}."</span>
    </p>
  }
  <tabs.Panel id="layers">
    <div class="row heading">
      <h2 class="viewing">{layer_title(spot, viewed)}</h2>
      for layer in spot.layers if layer.number == viewed {
        <LayerMenu
          painting_id={study.painting.id}
          number={spot.number}
          layer={layer}
          may_remove={not measurements.any(it => it.layer == viewed)}
        />
      }
    </div>
    children()
  </tabs.Panel>
}

view Band(spot: Spot, layer: Int?, candidates: List<Pigment>) {
  live concluded = Conclusions(spot.observations, layer, candidates)

  <strong class="name">{layer_title(spot, layer)}</strong>
  if layer is not none and not spot.observations.any(it => it.layer == layer) {
    <small class="muted">"No findings yet"</small>
  } else {
    <Gist spot={spot} concluded={@concluded}/>
  }
}
