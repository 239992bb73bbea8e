// Three people work on one painting at once. Whatever order their calls arrive in, the replies have
// to be those of a plain model that takes the calls one at a time.
import calls { CallErrorKind, Edit, Seen }
import concurrency_check { Call, Timing }
import tasks
import server/scenarios { TestClient }
import ../share/reasoning { Report, reports_of }
import ../share/strata { Observation, observed_in }
import ./findings { Revisions }
import ./layers { NewLayer }
import ./main { play }
import ./spots
import ./studies
import ./helpers/accounts { analyst, signed_in }
import ./helpers/lab { add_layer, mark_spot, middle, painting_with_spot }
import ./helpers/measurements { newest, reporting }

with scenarios

// Ann has two devices, so that she can race herself.
type Person = ann | admin
type SpotNumber = Int where 1 <= it <= 3

// Every report is of tin, and was begun before any correction. `withdraw` and `move` are of the
// finding that Ann begins with. Every layer is named Paint, and only a spot's first is reported in,
// moved to or removed.
type Action =
  | mark
  | remove(SpotNumber)
  | report(SpotNumber, is_found: Bool, is_in_layer: Bool)
  | withdraw
  | move(is_to_layer: Bool)
  | look
  | correct(SpotNumber)
  | add_layer(SpotNumber)
  | remove_layer(SpotNumber)

type Actions = List<Action> where 1 <= it.size <= 4
data Request { person: Person, action: Action }

// `seen` has each spot's number, and its standing findings in order.
type Answer = done | marked(Int) | seen(List<(Int, List<Observation>)>) | refused(CallErrorKind)

fn tin(is_found: Bool) -> Report {
  Report { element: :tin, outcome: if is_found { :found } else { :absent } }
}

fn layer_if(is_in_layer: Bool) -> Int? {
  if is_in_layer { 1 } else { none }
}

// ## The model

data ModelFinding { person: Person, is_found: Bool, is_in_layer: Bool = false, stands: Bool = true }
data ModelLayer { marker: Person, is_removed: Bool = false }

data ModelSpot {
  marker: Person,
  is_removed: Bool = false,
  is_corrected: Bool = false,
  layers: List<ModelLayer> = [],
  findings: List<ModelFinding> = [],
}

data Model { spots: List<ModelSpot> }

fn Model.answer(edit self, request: Request) -> Answer {
  person = request.person
  match request.action {
    :mark => {
      @spots.push(ModelSpot { marker: person })
      return :marked(@spots.size)
    }
    :remove(number)
        | :report(number, _, _)
        | :correct(number)
        | :add_layer(number)
        | :remove_layer(number) if @spots.get(number - 1)?.is_removed != false =>
          return :refused(:not_found)
    :remove(number) => {
      edit spot = @spots[number - 1]
      if person is :ann and spot.marker is :admin { return :refused(:forbidden) }
      if spot.is_corrected or not spot.findings.is_empty() { return :refused(:invalid) }
      spot.is_removed = true
    }
    :report(number, is_found, is_in_layer) => {
      edit spot = @spots[number - 1]
      if spot.is_corrected { return :refused(:invalid) }
      if is_in_layer and spot.layers.first()?.is_removed != false { return :refused(:not_found) }
      finding = ModelFinding { person, is_found, is_in_layer }
      if spot.findings.has(finding) { return :refused(:invalid) }
      spot.findings.push(finding)
    }
    :correct(number) => {
      edit spot = @spots[number - 1]
      is_hers_alone = spot.marker is :ann and spot.findings.all(it => it.person is :ann)
      if person is :ann and not is_hers_alone { return :refused(:forbidden) }
      if spot.is_corrected { return :refused(:invalid) }  // It was begun from the old description.
      spot.is_corrected = true
    }
    :add_layer(number) => {
      edit layers = @spots[number - 1].layers
      if layers.any(it => not it.is_removed) { return :refused(:invalid) }
      layers.push(ModelLayer { marker: person })
      return :marked(layers.size)
    }
    :remove_layer(number) => {
      edit spot = @spots[number - 1]
      if spot.layers.first()?.is_removed != false { return :refused(:not_found) }
      reporters = spot.findings.filter(it => it.is_in_layer).map(it => it.person)
      is_hers_alone = spot.layers[0].marker is :ann and not reporters.has(:admin)
      if person is :ann and not is_hers_alone { return :refused(:forbidden) }
      if not reporters.is_empty() { return :refused(:invalid) }
      spot.layers[0].is_removed = true
    }
    :withdraw => {
      if person is not :ann { return :refused(:forbidden) }
      @spots[0].findings[0].stands = false
    }
    :move(is_to_layer) => {
      edit spot = @spots[0]
      if person is not :ann { return :refused(:forbidden) }
      if not spot.findings[0].stands or not is_to_layer or spot.is_corrected {
        return :refused(:invalid)
      }

      if spot.layers[0].is_removed { return :refused(:not_found) }
      moved = ModelFinding { ..spot.findings[0], is_in_layer: true }
      if spot.findings.has(moved) { return :refused(:invalid) }
      spot.findings[0].stands = false
      spot.findings.push(moved)
    }
    :look => return :seen(@standing())
  }

  :done
}

fn Model.standing(self) -> List<(Int, List<Observation>)> {
  var listed = List<(Int, List<Observation>)>()
  for place, spot in @spots {
    if spot.is_removed { continue }
    standing = spot.findings.filter(it => it.stands)
    listed.push(
      (
        place + 1,
        standing.flat_map(it => observed_in(layer_if(it.is_in_layer), [tin(it.is_found)])),
      )
    )
  }

  listed
}

// ## The server

data Lab { ann: TestClient, admin: TestClient, painting_id: Text, finding_id: Text }

// Returns a lab and its model. Ann has found tin at spot 1, given that a layer, and marked spot 2.
fn set_up() -> (Lab, Model) {
  (ann, admin) = (analyst("ann"), signed_in("admin"))
  painting_id = painting_with_spot(admin)
  _ = mark_spot(ann, painting_id)
  ann.send(reporting(painting_id, reports_of(found: [:tin])))
  finding_id = newest(ann, painting_id).id
  _ = add_layer(ann, painting_id, "Paint")
  first = ModelSpot {
    marker: :admin,
    layers: [ModelLayer { marker: :ann }],
    findings: [ModelFinding { person: :ann, is_found: true }],
  }

  (
    Lab { ann, admin, painting_id, finding_id },
    Model { spots: [first, ModelSpot { marker: :ann }] },
  )
}

fn Lab.send(self, request: Request) -> Answer {
  client = if request.person is :ann { @ann } else { @admin }
  id = @painting_id
  match request.action {
    :mark => return :marked(mark_spot(client, id))
    :remove(number) => client.send(Server.spots.remove(id, number, Seen.of(middle("Sky"))))
    :report(number, is_found, is_in_layer) =>
      client.send(reporting(id, [tin(is_found)], at: number, layer: layer_if(is_in_layer)))
    :correct(number) =>
      _ = client.send(Server.spots.correct(id, number, Edit.of(middle("Sky"), middle("Sea"))))
    :add_layer(number) => return :marked(client.send(Server.layers.add(id, number, NewLayer {
      name: "Paint",
      under: none,
    })))
    :remove_layer(number) => client.send(Server.layers.remove(id, number, 1, Seen.of("Paint")))
    :withdraw => client.send(Server.findings.withdraw(id, 1, [copy @finding_id]))
    :move(is_to_layer) =>
      client.send(Server.findings.move(id, 1, @finding_id, layer_if(is_to_layer), Revisions {}))
    :look => return :seen(
      client.send(Server.studies.one(id)).spots.map(spot => (spot.number, copy spot.observations))
    )
  }

  :done
}

fn Lab.call(self, request: Request) -> Call<Request, Answer> {
  concurrency_check.call(request, Timing { gaps: [0s, 1ms, 5ms] }, sent => {
    @send(sent) catch refusal { Answer.refused(refusal.kind) }
  })
}

fn race(at_desk: [Action], on_phone: [Action], by_admin: [Action]) {
  callers = [
    at_desk.map(action => Request { person: :ann, action }),
    on_phone.map(action => Request { person: :ann, action }),
    by_admin.map(action => Request { person: :admin, action }),
  ]

  play(() => {
    (lab, model) = set_up()
    var records = simulate(only: [], () => {
      tasks.map_index(3, i => callers[i].map(request => lab.call(request)))
    })

    records.push([lab.call(Request { person: :admin, action: :look })])
    history = concurrency_check.merge(records)
    expect history.all(call => call.result is not none)
    expect concurrency_check.find_violation(model, history, (so_far, call) => {
      call.result == so_far.answer(call.request)
    }) is none
  })
}

test "calls that overlap are answered as if they came one at a time" (
  at_desk: Actions,
  on_phone: Actions,
  by_admin: Actions,
) {
  set_time_limit(5m)
  race(at_desk, on_phone, by_admin)
}
