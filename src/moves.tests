// Moving a measurement, as the server is asked to. `findings.move` is in findings.stet.
import calls { Edit, Seen }
import server/scenarios { anonymous, kill, move_clock, start }
import ../share/reasoning { reports_of }
import ../share/strata { observed_in }
import ./findings { Place, Revisions }
import ./layers
import ./main { play }
import ./spots
import ./helpers/accounts { newcomer, signed_in }
import ./helpers/lab {
  Lab, add_layer, ground, layered_lab, mark_spot, middle, paint, painting_with_spot,
}
import ./helpers/measurements { moving, newest, record, reporting, sheet_rows, standing }
import ./helpers/overlap { Lags, at_once }

with scenarios

test "a move takes what stands of one measurement, and is dated when it's made" {
  play(() => {
    Lab { ann, bo, id, .. } = layered_lab()
    reports = reports_of(found: [:lead, :copper], not_testable: [:sodium])
    bo.send(reporting(id, reports, instrument: :pixe, layer: paint))
    bo.send(reporting(id, reports_of(absent: [:tin]), instrument: :pixe, layer: paint))
    ann.send(reporting(id, reports_of(found: [:lead]), instrument: :pixe, layer: ground))
    first = copy record(bo, id)[2]
    bo.send(Server.findings.withdraw(id, 1, [copy first.id]))
    withdrawn = copy record(bo, id)[2].findings[0]
    move_clock(2h)

    bo.send(moving(id, first, ground))
    [moved, _, _, left] = record(bo, id) else never
    expect moved.instrument is :pixe and moved.moved_from == Place { layer: paint }
    expect moved.reported_at > first.reported_at + 2h and left.moved_from is none
    expect left.findings[0] == withdrawn and left.findings[1].withdrawn_at == moved.reported_at
    expect sheet_rows(ann, id) == [
      "Bo: Pb found in Paint, withdrawn",
      "Bo: Cu found in Paint, withdrawn",
      "Bo: Na not testable in Paint, withdrawn",
      "Bo: Sn absent in Paint",
      "Ann: Pb found in Ground",
      "Bo: Cu found in Ground",
      "Bo: Na not testable in Ground",
    ]
  })
}

test "nobody else moves it, and it goes only to another place that's there" {
  play(() => {
    Lab { sam, ann, bo, id } = layered_lab()
    bo.send(reporting(id, reports_of(found: [:lead]), layer: paint))
    batch = newest(bo, id)
    to_ground = moving(id, batch, ground)
    for other in [copy ann, sam, signed_in("admin")] {
      expect other.send(to_ground) fails e
        and e.message == "Only the analyst who reported a measurement can move it."
    }

    expect anonymous().send(to_ground) fails e and e.kind is :signed_out
    expect newcomer("nell").send(to_ground) fails e and e.code == "newcomer"
    expect bo.send(moving(id, batch, paint)) fails e
      and e.message == "That measurement is already in that place."
    ann.send(Server.layers.remove(id, 1, ground, Seen.of("Ground")))
    expect bo.send(to_ground) fails e and e.message == "The layer “Ground” has been removed."
    expect bo.send(moving(id, batch, 3)) fails e and e.message == "There's no such layer."
    expect bo.send(
      Server.findings.move(id, mark_spot(bo, id), batch.id, none, Revisions {})
    ) fails e and e.message == "There's no such measurement."
    expect sheet_rows(bo, id) == ["Bo: Pb found in Paint"]
  })
}

test "a move that would repeat a finding is refused whole, until one of the two is withdrawn" {
  play(() => {
    Lab { bo, id, .. } = layered_lab()
    bo.send(reporting(id, reports_of(found: [:lead, :copper, :tin], absent: [:mercury])))
    bo.send(reporting(id, reports_of(found: [:lead, :copper, :mercury]), layer: paint))
    bo.send(reporting(id, reports_of(found: [:tin]), instrument: :pixe, layer: paint))
    before = record(bo, id)
    to_paint = moving(id, before[2], paint)
    expect bo.send(to_paint) fails e
      and e.message
        == "That would repeat what you've already reported there from this instrument: lead, copper. Withdraw each from one measurement or the other first."
    expect record(bo, id) == before

    (lead_there, copper_here) = (before[1].findings[0], before[2].findings[1])
    bo.send(Server.findings.withdraw(id, 1, [copy lead_there.id, copy copper_here.id]))
    bo.send(to_paint)
    expect standing(bo, id)
      == observed_in(paint, reports_of(found: [:copper, :mercury, :tin, :lead, :tin], absent: [
        :mercury,
      ]))
  })
}

test "a move is refused if its spot or its new layer has changed since it was begun" {
  play(() => {
    Lab { sam, bo, id, .. } = layered_lab()
    bo.send(reporting(id, reports_of(found: [:lead])))
    batch = newest(bo, id)
    _ = sam.send(Server.layers.rename(id, 1, ground, Edit.of("Ground", "Size")))
    expect bo.send(moving(id, batch, ground)) fails e
      and e.message == "The layer has been renamed “Size” since you began."
    _ = sam.send(Server.spots.correct(id, 1, Edit.of(middle("Sky"), middle("Sea"))))
    expect bo.send(moving(id, batch, paint)) fails e
      and e.message == "Spot 1 has been corrected since you began."
    bo.send(moving(id, batch, ground, seen: Revisions { spot: 1, layer: 1 }))
    expect sheet_rows(bo, id) == ["Bo: Pb found, withdrawn", "Bo: Pb found in Size"]
  })
}

// The store's time stands still for a while after the clock is set back.
test "each move makes a measurement of its own, even at the same moment as another" {
  play(() => {
    Lab { bo, id, .. } = layered_lab()
    bo.send(reporting(id, reports_of(found: [:lead])))
    bo.send(reporting(id, reports_of(found: [:tin])))
    move_clock(-50s)
    bo.send(reporting(id, reports_of(found: [:zinc]), layer: paint))
    for batch in record(bo, id)[1..] { bo.send(moving(id, batch, paint)) }
    in_paint = record(bo, id).filter(it => it.layer == paint)
    expect in_paint.size == 3 and in_paint.all(it => it.reported_at == in_paint[0].reported_at)
  })
}

test "what the record shows as one measurement is moved as one, even if it opposes itself" {
  play(() => {
    Lab { bo, id, .. } = layered_lab()
    move_clock(-50s)
    bo.send(reporting(id, reports_of(found: [:tin])))
    bo.send(reporting(id, reports_of(absent: [:tin])))
    [both] = record(bo, id) else never
    bo.send(moving(id, both, paint))
    expect standing(bo, id) == observed_in(paint, reports_of(found: [:tin], absent: [:tin]))
  })
}

test "of two moves at once just one is saved, and it can't go to a layer that's removed" (
  lags: Lags,
) {
  set_time_limit(3m)
  play(() => {
    admin = signed_in("admin")
    id = painting_with_spot(admin)
    for name in ["Paint", "Ground"] { _ = add_layer(admin, id, name) }
    reports = reports_of(found: [:lead], absent: [:tin])
    admin.send(reporting(id, reports))
    batch = newest(admin, id)
    removal = Server.layers.remove(id, 1, ground, Seen.of("Ground"))
    requests = [moving(id, batch, paint), moving(id, batch, ground), removal]
    saved = at_once(3, lags, i => admin.post_call(requests[i])).map(it => it.status() == 200)
    expect saved == [true, false, true] or saved == [false, true, false]
    expect standing(admin, id) == observed_in(if saved[0] { paint } else { ground }, reports)
  })
}

test "a move is saved whole and once, even if the server crashes or its disk fails" {
  set_time_limit(3m)
  play(() => {
    admin = signed_in("admin")
    id = painting_with_spot(admin)
    layer = add_layer(admin, id, "Paint")
    reports = reports_of(found: [:lead], absent: [:tin])
    admin.send(reporting(id, reports))
    move = moving(id, newest(admin, id), layer)
    same_call = admin.with_header("idempotency-key", "first")
    _ = simulate(() => same_call.post_call(move))
    expect [none, some(layer)].any(place => standing(admin, id) == observed_in(place, reports))

    same_call.send(move)
    kill()
    start([])
    expect standing(admin, id) == observed_in(layer, reports) and record(admin, id).size == 2
  })
}
