// One spot: its findings, and the pigments that could explain them.
import calls
import icons { Icon }
import router
import widgets/dialog
import widgets/menus
import ../../src/account
import ../../src/findings
import ../../src/spots
import ../../src/studies { Spot, Study }
import ./advice { NextTest }
import ./candidates { CandidateNote, Candidates }
import ./flags { Flags }
import ./layout { Shell }
import ./links { Focus }
import ./mixture_card { MixtureCard }
import ./picture { Photo }
import ./record { Record }
import ./report_form { ReportDialog }
import ./spot_forms { EditSpotDialog }
import ./spot_map { Pins }

view SpotScreen(id: Text, number: Int) at "/paintings/{id}/spots/{number}" in Shell {
  live study = await Server.studies.one(id)
  live batches = await Server.findings.list(id, number)
  live me = await Server.account.me()
  var picked = Focus.everything
  var is_reporting = false

  spot = @study.spots.first_where(it => it.number == number) else return

  <title>"Spot {number}, {@study.painting.label.title}"</title>
  <header>
    <hgroup>
      <p><a href="/paintings/{id}">{@study.painting.label.title}</a></p>
      <h1>"Spot {number}: {spot.details.description}"</h1>
    </hgroup>
    <Neighbor
      id={id}
      label="Previous spot"
      icon={icons.chevron_left}
      spot={@study.spots.last_where(it => it.number < number)}
    />
    <Neighbor
      id={id}
      label="Next spot"
      icon={icons.chevron_right}
      spot={@study.spots.first_where(it => it.number > number)}
    />
    if spot.may_change {
      <SpotMenu study={@study} spot={spot} may_remove={@batches.is_empty()}/>
    }
    <button class="primary" on.click={@is_reporting = true}>
      <Icon name={icons.flask_conical}/>"Report findings"
    </button>
  </header>
  <div class="workbench">
    <section class="conclusions">
      <Flags is_senior={@me.is_senior} study={@study} reports={spot.reports} batches={@batches}/>
      <Candidates reports={spot.reports} candidates={@study.candidates} picked={edit @picked}/>
      <CandidateNote study={@study}/>
    </section>
    <aside>
      <nav class="framed pinboard" aria-label="Spots">
        <Photo painting={@study.painting}/>
        <Pins study={@study} current={number}/>
      </nav>
      <NextTest reports={spot.reports} candidates={@study.candidates} batches={@batches}/>
      <MixtureCard reports={spot.reports} candidates={@study.candidates} picked={edit @picked}/>
    </aside>
    <section class="record">
      <h2>"Findings"</h2>
      <Record painting_id={id} number={number} batches={@batches}/>
    </section>
  </div>
  if @is_reporting {
    <ReportDialog study={@study} spot={spot} batches={@batches} on.close={@is_reporting = false}/>
  }
}

view Neighbor(id: Text, label: Str, icon: icons.Drawing, spot: Spot?) {
  if spot is some(other) {
    <a
      class="button ghost icon"
      href="/paintings/{id}/spots/{other.number}"
      aria-label={label}
      data-tip={label}
    >
      <Icon name={icon}/>
    </a>
  } else {
    <button class="ghost icon" aria-label={label} disabled><Icon name={icon}/></button>
  }
}

view SpotMenu(study: Study, spot: Spot, may_remove: Bool) {
  live decision = calls.deciding_on(spot.details)
  var is_editing = false

  action remove() {
    skip if running

    detail = "Its number won't be used again."
    if await dialog.confirm(
      "Remove spot {spot.number}?",
      detail: detail,
      accept: "Remove",
      is_destructive: true,
    ) {
      await Server.spots.remove(study.painting.id, spot.number, @decision.seen)
      router.replace("/paintings/{study.painting.id}")
    }
  }

  <menus.Menu aria-label="Manage the spot" class="icon">
    view label() { <Icon name={icons.ellipsis}/> }
    <menus.MenuItem on.click={@is_editing = true}>"Move or rename it"</menus.MenuItem>
    if may_remove {
      <menus.MenuItem on.click={remove()}>"Remove it"</menus.MenuItem>
    }
  </menus.Menu>
  if @is_editing {
    <EditSpotDialog study={study} spot={spot} on.close={@is_editing = false}/>
  }
}
