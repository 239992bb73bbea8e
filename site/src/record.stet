// Every finding at a spot, as it was reported, and every change to the spot or a layer since its
// first.
import avatar { Avatar }
import icons { Icon }
import locale
import widgets/dialog
import widgets/menus
import widgets/relative_time
import widgets/toasts
import ../../share/reasoning { Outcome }
import ../../src/findings { Batch, Finding }
import ../../src/layers { History }
import ../../src/spots { Correction, Details }
import ../../src/studies { Spot }
import ./paint { Symbol, outcome_title }
import ./places { in_layer, layer_title, place_name, places_at, position_of }
import ./target { Target }

pub view Corrections(corrections: List<Correction>, now: Details) {
  if corrections.is_empty() { return }
  <div class="corrections">
    <strong>"This spot has changed since it first had findings"</strong>
    <ol>
      for i, correction in corrections key i {
        <li>
          <span>"{correction.corrector} changed it from {place_of(correction.was)}."</span>
          " "
          <small class="muted">{locale.date_time(correction.corrected_at)}</small>
        </li>
      }
    </ol>
    <p>"It's now {place_of(now)}."</p>
  </div>
}

pub view Renamings(history: History) {
  <div class="corrections">
    <strong>"The layer “{history.name}” has been renamed since it first had findings"</strong>
    <ol>
      for i, renaming in history.renamings key i {
        <li>
          <span>"{renaming.renamer} changed it from “{renaming.was}”."</span>
          " "
          <small class="muted">{locale.date_time(renaming.renamed_at)}</small>
        </li>
      }
    </ol>
  </div>
}

fn place_of(spot: Details) -> Text { "“{spot.description}” at {position_of(spot)}" }

pub view Record(painting_id: Text, spot: Spot, batches: List<Batch>) {
  fn withdraw(ids: List<Text>, question: Text) {
    detail = "What you withdraw stays in the record, but no longer counts."
    if await dialog.confirm(question, detail: detail, accept: "Withdraw", is_destructive: true) {
      await Server.findings.withdraw(painting_id, spot.number, ids)
    }
  }

  // This isn't in the row's menu, which goes if another tab moves the measurement meanwhile. The
  // question stays, so that Move can say why it's refused.
  action move(batch: Batch, layer: Int?) {
    overlap if running

    (origin, destination) = (place_name(spot, batch.layer), place_name(spot, layer))
    seen = Target(spot, layer).revisions()
    question = "Move this measurement from {origin} to {destination}?"
    detail = "Its findings that still stand will be withdrawn, and reported again in the new place."
    if await dialog.confirm(question, detail: detail, accept: "Move") {
      await Server.findings.move(painting_id, spot.number, batch.id, layer, seen)
      toasts.show("The measurement has been moved.", kind: :success)
    }
  }

  if batches.is_empty() {
    <p class="empty">"Nobody has reported anything here yet."</p>
  }
  <ul class="batches" tabindex="-1">
    for batch in batches {
      <BatchRow
        spot={spot}
        batch={batch}
        on.withdraw={await withdraw(value.0, value.1)}
        on.move={move(batch, value)}
      />
    }
  </ul>
}

// `on.withdraw` is given the findings' ids, and the question to ask first.
view BatchRow(spot: Spot, batch: Batch, on.withdraw: (List<Text>, Text), on.move: Int?) {
  live findings = batch.findings.sorted_by(finding => -finding.element.number())
  live standing = @findings.filter(finding => finding.withdrawn_at is none)
  live place = in_layer(spot, batch.layer)

  <li class="batch">
    <div class="row">
      <Avatar name={batch.analyst}/>
      <strong>{batch.analyst}</strong>
      <span class="badge">{batch.instrument.title}</span>
      if not spot.layers.is_empty() {
        <span class="badge primary layer">{layer_title(spot, batch.layer)}</span>
      }
      <relative_time.RelativeTime at={batch.reported_at} is_past={true} class="muted"/>
      if batch.is_own and not @standing.is_empty() {
        <div class="row end actions">
          if not spot.layers.is_empty() {
            <MoveMenu spot={spot} present={batch.layer} on.choose={on.move(value)}/>
          }
          if @standing.size > 1 {
            <button
              class="ghost small"
              on.click={
                await on.withdraw(
                  (
                    @standing.map(it => copy it.id),
                    "Withdraw these {@standing.size} findings{@place}?",
                  )
                )
              }
            >
              "Withdraw all"
            </button>
          }
        </div>
      }
    </div>
    if batch.moved_from is some(origin) {
      <small class="muted origin">"Moved from {place_name(spot, origin.layer)}"</small>
    }
    <dl>
      for outcome in Outcome.all if @findings.any(it => it.outcome == outcome) key outcome {
        <dt>{outcome_title(outcome)}</dt>
        <dd class="symbols">
          for finding in @findings if finding.outcome == outcome {
            <Chip
              finding={finding}
              batch={batch}
              place={@place}
              on.withdraw={
                await on.withdraw(
                  ([copy finding.id], "Withdraw your finding of {finding.element.name}{@place}?")
                )
              }
            />
          }
        </dd>
      }
    </dl>
    if not batch.note.is_blank() { <p class="note">{batch.note}</p> }
  </li>
}

view MoveMenu(spot: Spot, present: Int?, on.choose: Int?) {
  <menus.Menu class="ghost small" popup_class="places">
    view label() { "Move to…" }
    for layer in places_at(spot) if layer != present key layer {
      <menus.MenuItem on.click={on.choose(layer)}>{layer_title(spot, layer)}</menus.MenuItem>
    }
  </menus.Menu>
}

view Chip(finding: Finding, batch: Batch, place: Text, on.withdraw) {
  live element = finding.element
  live label = "Withdraw {@element.name}, {outcome_title(finding.outcome).lower_ascii()} by {batch.instrument.title}{place}"

  if finding.withdrawn_at is some(moment) {
    <span class="gone" data-tip="Withdrawn on {locale.date_time(moment)}">
      <s class="symbol withdrawn">{@element.symbol}</s>"withdrawn"
    </span>
  } else if batch.is_own {
    <button
      class="symbol {finding.outcome.name}"
      aria-label={@label}
      data-tip={@label}
      on.click={await on.withdraw()}
    >
      {@element.symbol}<Icon name={icons.x}/>
    </button>
  } else {
    <Symbol element={@element} class="{finding.outcome.name}"/>
  }
}
