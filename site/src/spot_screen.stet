// One spot: its findings, and the pigments that could explain them.
import drafts
import ../../share/conclusions { Conclusions }
import ../../src/account
import ../../src/findings
import ../../src/layers
import ../../src/spots
import ../../src/studies
import ./advice { NextTest }
import ./candidates { CandidateNote, Candidates, FrozenNote }
import ./flags { Flags, testimony_on }
import ./layout { Shell }
import ./links { Focus }
import ./mixture_card { MixtureCard }
import ./picture { Photo }
import ./record { Corrections, Record, Renamings }
import ./report_form { ReportDialog }
import ./spot_header { SpotHeader }
import ./spot_map { Pins }
import ./stack { Stack }

view SpotScreen(
  id: Text,
  number: Int,
  edit layer: Int? = none,
) at "/paintings/{id}/spots/{number}" in Shell {
  live study = await Server.studies.one(id)
  live measurements = await Server.findings.list(id, number)
  live corrections = await Server.spots.corrections(id, number)
  live histories = await Server.layers.histories(id, number)
  live me = await Server.account.me()
  var picked = Focus.everything
  var is_reporting = drafts.exists(report_form.draft_name)

  spot = @study.spots.first_where(it => it.number == number) else return

  // The whole spot is shown in place of a layer that has been removed.
  viewed = spot.layers.first_where(it => it.number == @layer)?.number
  concluded = Conclusions(spot.observations, viewed, @study.candidates)
  testimony = testimony_on(spot, @measurements, viewed)

  <title>"Spot {number}, {@study.painting.label.title}"</title>
  <SpotHeader
    study={@study}
    spot={spot}
    has_findings={not @measurements.is_empty()}
    on.report={@is_reporting = true}
  />
  <div class="workbench">
    <section class="conclusions">
      <Stack
        study={@study}
        spot={spot}
        measurements={@measurements}
        viewed={viewed}
        on.choose={
          @layer = value
          @picked = :everything
        }
      >
        <Flags
          is_senior={@me.is_senior}
          study={@study}
          spot={spot}
          concluded={concluded}
          testimony={testimony}
        />
        <Candidates concluded={concluded} picked={edit @picked}/>
      </Stack>
      <CandidateNote study={@study}/>
      <FrozenNote painting={@study.painting}/>
    </section>
    <aside>
      <nav class="framed mount" aria-label="Spots">
        <div class="pinboard">
          <Photo painting={@study.painting}/>
          <Pins study={@study} current={number}/>
        </div>
      </nav>
      <NextTest concluded={concluded} testimony={testimony}/>
      <MixtureCard concluded={concluded} picked={edit @picked}/>
    </aside>
    <section class="record">
      <h2>"Findings"</h2>
      <Corrections corrections={@corrections} now={spot.details}/>
      for history in @histories { <Renamings history={history}/> }
      <Record painting_id={id} spot={spot} measurements={@measurements}/>
    </section>
  </div>
  if @is_reporting {
    <ReportDialog
      key={number}
      study={@study}
      spot={spot}
      viewed={viewed}
      measurements={@measurements}
      on.close={@is_reporting = false}
    />
  }
}
