// What a measurement is of, as its analyst last knew it.
import ../../src/findings { Revisions }
import ../../src/spots { Details }
import ../../src/studies { Layer, Spot }
import ./places { position_of }

// `details` and `revision` are the spot's.
pub data Target { details: Details, revision: Int, layer: Layer? }

pub fn Target.new(spot: Spot, layer: Int?) -> Target {
  Target {
    details: spot.details,
    revision: spot.revision,
    layer: spot.layers.first_where(it => it.number == layer),
  }
}

pub fn Target.revisions(self) -> Revisions {
  Revisions { spot: @revision, layer: @layer?.revision else 0 }
}

pub fn Target.updated(self, now: Spot) -> Target {
  // A layer that has been removed stays chosen, so that its marks never go elsewhere by themselves.
  claim result.layer?.number == @layer?.number

  fresh = Target(now, @layer?.number)
  if fresh.layer is none { Target { ..fresh, layer: @layer } } else { fresh }
}

// Says why a measurement was refused, and what to do.
pub fn Target.what_changed(self, now: Spot) -> Text {
  var text = @spot_changes(now)
  if @layer is some(was) {
    layer = now.layers.first_where(it => it.number == was.number)
      else return "{text}The layer “{was.name}” has been removed. Nothing was saved. Choose another layer or the whole spot, and report again."

    if layer.name != was.name {
      text.add("The layer “{was.name}” has been renamed “{layer.name}”. ")
    } else if layer.revision != was.revision {
      text.add("The layer “{was.name}” has been renamed, and then renamed back. ")
    }
  }

  "{text}Nothing was saved. If your marks still apply, report them again."
}

fn Target.spot_changes(self, now: Spot) -> Text {
  if now.revision == @revision { return "" }
  subject = "Spot {now.number} has"
  if now.details == @details { return "{subject} been changed, and then changed back. " }

  var text = ""
  if now.details.across != @details.across or now.details.down != @details.down {
    text.add("{subject} moved from {position_of(@details)} to {position_of(now.details)}. ")
  }

  if now.details.description != @details.description {
    text.add(
      "{subject} been renamed from “{@details.description}” to “{now.details.description}”. "
    )
  }

  text
}
