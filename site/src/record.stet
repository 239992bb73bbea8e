// Every finding at a spot, as it was reported, and every change to the spot or a layer since its
// first.
import avatar { Avatar }
import icons { Icon }
import locale
import widgets/dialog
import widgets/menus
import widgets/relative_time
import widgets/toasts
import ../../share/reasoning { Outcome }
import ../../src/findings { RecordedMeasurement, Finding }
import ../../src/layers { History }
import ../../src/spots { Correction, Details }
import ../../src/studies { Spot }
import ./paint { Symbol, outcome_title }
import ./places { in_layer, layer_title, place_name, places_at, position_of }
import ./target { Target }

pub view Corrections(corrections: List<Correction>, now: Details) {
  if corrections.is_empty() { return }
  <div class="corrections">
    <strong>"This spot has changed since it first had findings"</strong>
    <ol>
      for i, correction in corrections key i {
        <li>
          <span>"{correction.corrector} changed it from {place_of(correction.was)}."</span>
          " "
          <small class="muted">{locale.date_time(correction.corrected_at)}</small>
        </li>
      }
    </ol>
    <p>"It's now {place_of(now)}."</p>
  </div>
}

pub view Renamings(history: History) {
  <div class="corrections">
    <strong>"The layer “{history.name}” has been renamed since it first had findings"</strong>
    <ol>
      for i, renaming in history.renamings key i {
        <li>
          <span>"{renaming.renamer} changed it from “{renaming.was}”."</span>
          " "
          <small class="muted">{locale.date_time(renaming.renamed_at)}</small>
        </li>
      }
    </ol>
  </div>
}

fn place_of(spot: Details) -> Text { "“{spot.description}” at {position_of(spot)}" }

pub view Record(painting_id: Text, spot: Spot, measurements: List<RecordedMeasurement>) {
  fn withdraw(ids: List<Text>, question: Text) {
    detail = "What you withdraw stays in the record, but no longer counts."
    if await dialog.confirm(question, detail: detail, accept: "Withdraw", is_destructive: true) {
      await Server.findings.withdraw(painting_id, spot.number, ids)
    }
  }

  // This isn't in the row's menu, which goes if another tab moves the measurement meanwhile. The
  // question stays, so that Move can say why it's refused.
  action move(measurement: RecordedMeasurement, layer: Int?) {
    overlap if running

    (origin, destination) = (place_name(spot, measurement.layer), place_name(spot, layer))
    seen = Target(spot, layer).revisions()
    question = "Move this measurement from {origin} to {destination}?"
    detail = "Its findings that still stand will be withdrawn, and reported again in the new place."
    if await dialog.confirm(question, detail: detail, accept: "Move") {
      await Server.findings.move(painting_id, spot.number, measurement.id, layer, seen)
      toasts.show("The measurement has been moved.", kind: :success)
    }
  }

  if measurements.is_empty() {
    <p class="empty">"Nobody has reported anything here yet."</p>
  }
  <ul class="measurements" tabindex="-1">
    for measurement in measurements {
      <MeasurementRow
        spot={spot}
        measurement={measurement}
        on.withdraw={await withdraw(value.0, value.1)}
        on.move={move(measurement, value)}
      />
    }
  </ul>
}

// `on.withdraw` is given the findings' ids, and the question to ask first.
view MeasurementRow(
  spot: Spot,
  measurement: RecordedMeasurement,
  on.withdraw: (List<Text>, Text),
  on.move: Int?,
) {
  live findings = measurement.findings.sorted_by(finding => -finding.element.number())
  live standing = @findings.filter(finding => finding.withdrawn_at is none)
  live place = in_layer(spot, measurement.layer)

  <li class="measurement">
    <div class="row">
      <Avatar name={measurement.analyst}/>
      <strong>{measurement.analyst}</strong>
      <span class="badge">{measurement.instrument.title}</span>
      if not spot.layers.is_empty() {
        <span class="badge primary layer">{layer_title(spot, measurement.layer)}</span>
      }
      <relative_time.RelativeTime at={measurement.reported_at} is_past={true} class="muted"/>
      if measurement.is_own and not @standing.is_empty() {
        <div class="row end actions">
          if not spot.layers.is_empty() {
            <MoveMenu spot={spot} present={measurement.layer} on.choose={on.move(value)}/>
          }
          if @standing.size > 1 {
            <button
              class="ghost small"
              on.click={
                await on.withdraw(
                  (
                    @standing.map(it => copy it.id),
                    "Withdraw these {@standing.size} findings{@place}?",
                  )
                )
              }
            >
              "Withdraw all"
            </button>
          }
        </div>
      }
    </div>
    if measurement.moved_from is some(origin) {
      <small class="muted origin">"Moved from {place_name(spot, origin.layer)}"</small>
    }
    <dl>
      for outcome in Outcome.all if @findings.any(it => it.outcome == outcome) key outcome {
        <dt>{outcome_title(outcome)}</dt>
        <dd class="symbols">
          for finding in @findings if finding.outcome == outcome {
            <Chip
              finding={finding}
              measurement={measurement}
              place={@place}
              on.withdraw={
                await on.withdraw(
                  ([copy finding.id], "Withdraw your finding of {finding.element.name}{@place}?")
                )
              }
            />
          }
        </dd>
      }
    </dl>
    if not measurement.note.is_blank() { <p class="note">{measurement.note}</p> }
  </li>
}

view MoveMenu(spot: Spot, present: Int?, on.choose: Int?) {
  <menus.Menu class="ghost small" popup_class="places">
    view label() { "Move to…" }
    for layer in places_at(spot) if layer != present key layer {
      <menus.MenuItem on.click={on.choose(layer)}>{layer_title(spot, layer)}</menus.MenuItem>
    }
  </menus.Menu>
}

view Chip(finding: Finding, measurement: RecordedMeasurement, place: Text, on.withdraw) {
  live element = finding.element
  live label = "Withdraw {@element.name}, {outcome_title(finding.outcome).lower_ascii()} by {measurement.instrument.title}{place}"

  if finding.withdrawn_at is some(moment) {
    <span class="gone" data-tip="Withdrawn on {locale.date_time(moment)}">
      <s class="symbol withdrawn">{@element.symbol}</s>"withdrawn"
    </span>
  } else if measurement.is_own {
    <button
      class="symbol {finding.outcome.name}"
      aria-label={@label}
      data-tip={@label}
      on.click={await on.withdraw()}
    >
      {@element.symbol}<Icon name={icons.x}/>
    </button>
  } else {
    <Symbol element={@element} class="{finding.outcome.name}"/>
  }
}
