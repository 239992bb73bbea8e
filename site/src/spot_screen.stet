// One spot: its findings, and the pigments that could explain them.
import calls
import icons { Icon }
import router
import widgets/dialog
import widgets/menus
import ../../src/findings
import ../../src/spots
import ../../src/studies { Spot, Study }
import ./layout { Shell }
import ./spot_forms { EditSpotDialog }

view SpotScreen(id: Text, number: Int) at "/paintings/{id}/spots/{number}" in Shell {
  live study = await Server.studies.one(id)
  live record = await Server.findings.list(id, number)

  spot = @study.spots.first_where(it => it.number == number) else return

  <title>"Spot {number}, {@study.painting.label.title}"</title>
  <header>
    <hgroup>
      <p><a href="/paintings/{id}">{@study.painting.label.title}</a></p>
      <h1>"Spot {number}: {spot.details.description}"</h1>
    </hgroup>
    if spot.may_change {
      <SpotMenu study={@study} spot={spot} may_remove={@record.is_empty()}/>
    }
  </header>
}

view SpotMenu(study: Study, spot: Spot, may_remove: Bool) {
  live decision = calls.deciding_on(spot.details)
  var is_editing = false

  action remove() {
    skip if running

    detail = "Its number won't be used again."
    if await dialog.confirm(
      "Remove spot {spot.number}?",
      detail: detail,
      accept: "Remove",
      is_destructive: true,
    ) {
      await Server.spots.remove(study.painting.id, spot.number, @decision.seen)
      router.replace("/paintings/{study.painting.id}")
    }
  }

  <menus.Menu aria-label="Manage the spot" class="icon">
    view label() { <Icon name={icons.ellipsis}/> }
    <menus.MenuItem on.click={@is_editing = true}>"Move or rename it"</menus.MenuItem>
    if may_remove {
      <menus.MenuItem on.click={remove()}>"Remove it"</menus.MenuItem>
    }
  </menus.Menu>
  if @is_editing {
    <EditSpotDialog study={study} spot={spot} on.close={@is_editing = false}/>
  }
}
