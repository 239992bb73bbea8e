// One painting, and what's known of each spot on it.
import icons { Icon }
import widgets/dialog
import widgets/menus
import ../../src/account
import ../../src/paintings
import ../../src/studies { Painting, Study }
import ./candidate_form { CandidateDialog }
import ./candidates { CandidateNote, FrozenNote }
import ./gallery_screen { byline }
import ./layout { Shell }
import ./painting_forms { LabelDialog }
import ./palette_table { PaletteTable }
import ./picture { PhotoDrop }
import ./spot_forms { NewSpotDialog }
import ./spot_list { SpotList }
import ./spot_map { Pins, ZoomablePhoto }

view PaintingScreen(id: Text) at "/paintings/{id}" in Shell {
  live study = await Server.studies.one(id)
  live me = await Server.account.me()
  live painting = @study.painting
  var is_marking = false
  var is_choosing = false

  <title>{@painting.label.title}</title>
  <header>
    <hgroup>
      <h1>{@painting.label.title}</h1>
      <p>{byline(@painting.label)}</p>
    </hgroup>
    if @painting.is_archived { <span class="badge">"Archived"</span> }
    if @me.is_senior { <PaintingMenu painting={@painting}/> }
    if @me.is_senior and not @painting.is_archived {
      <button on.click={@is_choosing = true}>"Choose candidates"</button>
    }
    <button class="primary" on.click={@is_marking = true}>
      <Icon name={icons.map_pin_plus}/>"Mark a spot"
    </button>
  </header>
  <FrozenNote painting={@painting}/>
  <div class="study">
    if @me.is_senior {
      <PhotoDrop painting={@painting}><SpotMap study={@study}/></PhotoDrop>
    } else {
      <SpotMap study={@study}/>
    }
    <div><SpotList study={@study}/></div>
  </div>
  if not @study.spots.is_empty() {
    <section>
      <header>
        <h2>"The palette so far"</h2>
        <a class="button ghost" href="/paintings/{id}/findings.csv" rel="external" download="">
          <Icon name={icons.download}/>"Download the findings"
        </a>
      </header>
      <PaletteTable study={@study}/>
    </section>
  }
  <CandidateNote study={@study}/>
  if @is_choosing {
    <CandidateDialog study={@study} on.close={@is_choosing = false}/>
  }
  if @is_marking {
    <NewSpotDialog study={@study} on.close={@is_marking = false}/>
  }
}

view SpotMap(study: Study) {
  <ZoomablePhoto painting={study.painting}><Pins study={study}/></ZoomablePhoto>
}

view PaintingMenu(painting: Painting) {
  var is_editing = false

  action return_to_study() {
    skip if running

    if await dialog.confirm(
      "Return {painting.label.title} to study?",
      detail: "It will follow today's library, less what was set aside. That may change what's concluded at its spots, and its frozen candidates won't be kept.",
      accept: "Return to study",
    ) {
      await Server.paintings.set_archived(painting.id, false)
    }
  }

  <menus.Menu aria-label="Manage the painting" class="icon">
    view label() { <Icon name={icons.ellipsis}/> }
    <menus.MenuItem on.click={@is_editing = true}>"Edit the label"</menus.MenuItem>
    if painting.is_archived {
      <menus.MenuItem on.click={return_to_study()}>"Take out of the archive"</menus.MenuItem>
    } else {
      <menus.MenuItem on.click={await Server.paintings.set_archived(painting.id, true)}>
        "Move to the archive"
      </menus.MenuItem>
    }
  </menus.Menu>
  if @is_editing {
    <LabelDialog painting={painting} on.close={@is_editing = false}/>
  }
}
