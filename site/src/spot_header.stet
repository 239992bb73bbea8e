// The top of a spot's screen: its name, the way to its neighbors, and what can be done to it.
import calls
import icons { Icon }
import router
import widgets/dialog
import widgets/menus
import ../../src/spots
import ../../src/studies { Spot, Study }
import ./spot_forms { EditSpotDialog }

pub view SpotHeader(study: Study, spot: Spot, has_findings: Bool, on.report) {
  live id = study.painting.id
  live previous = study.spots.last_where(it => it.number < spot.number)
  live next = study.spots.first_where(it => it.number > spot.number)
  var is_editing = false

  <header>
    <hgroup>
      <p><a href="/paintings/{@id}">{study.painting.label.title}</a></p>
      <h1>"Spot {spot.number}: {spot.details.description}"</h1>
    </hgroup>
    <div class="row-actions">
      <Neighbor id={@id} label="Previous spot" icon={icons.chevron_left} spot={@previous}/>
      <Neighbor id={@id} label="Next spot" icon={icons.chevron_right} spot={@next}/>
    </div>
    if spot.may_change {
      <SpotMenu
        study={study}
        spot={spot}
        may_remove={not has_findings}
        on.edit={@is_editing = true}
      />
    }
    <button class="primary" on.click={on.report()}>
      <Icon name={icons.flask_conical}/>"Report findings"
    </button>
  </header>

  // The menu goes if a colleague reports meanwhile. This stays, so that Save can say why it's
  // refused.
  if @is_editing {
    <EditSpotDialog study={study} spot={spot} on.close={@is_editing = false}/>
  }
}

view Neighbor(id: Text, label: Str, icon: icons.Drawing, spot: Spot?) {
  if spot is some(other) {
    <a
      class="button ghost icon"
      href="/paintings/{id}/spots/{other.number}"
      aria-label={label}
      data-tip={label}
    >
      <Icon name={icon}/>
    </a>
  } else {
    <button class="ghost icon" aria-label={label} disabled><Icon name={icon}/></button>
  }
}

view SpotMenu(study: Study, spot: Spot, may_remove: Bool, on.edit) {
  live decision = calls.deciding_on(spot.details)

  action remove() {
    skip if running

    detail = "Its number won't be used again."
    if await dialog.confirm(
      "Remove spot {spot.number}?",
      detail: detail,
      accept: "Remove",
      is_destructive: true,
    ) {
      await Server.spots.remove(study.painting.id, spot.number, @decision.seen)
      router.replace("/paintings/{study.painting.id}")
    }
  }

  <menus.Menu aria-label="Manage the spot" class="icon">
    view label() { <Icon name={icons.ellipsis}/> }
    <menus.MenuItem on.click={on.edit()}>"Move or rename it"</menus.MenuItem>
    if may_remove {
      <menus.MenuItem on.click={remove()}>"Remove it"</menus.MenuItem>
    }
  </menus.Menu>
}
