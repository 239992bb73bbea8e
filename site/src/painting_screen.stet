// One painting, and what's known of each spot on it.
import icons { Icon }
import widgets/menus
import ../../src/account
import ../../src/paintings
import ../../src/studies { Painting }
import ./gallery_screen { byline }
import ./layout { Shell }
import ./painting_forms { LabelDialog }
import ./picture { Photo, PhotoDrop }

view PaintingScreen(id: Text) at "/paintings/{id}" in Shell {
  live study = await Server.studies.one(id)
  live me = await Server.account.me()
  live painting = @study.painting

  <title>{@painting.label.title}</title>
  <header>
    <hgroup>
      <h1>{@painting.label.title}</h1>
      <p>{byline(@painting.label)}</p>
    </hgroup>
    if @painting.is_archived { <span class="badge">"Archived"</span> }
    if @me.is_senior { <PaintingMenu painting={@painting}/> }
  </header>
  if @me.is_senior {
    <PhotoDrop painting={@painting}><Photo painting={@painting}/></PhotoDrop>
  } else {
    <Photo painting={@painting}/>
  }
}

view PaintingMenu(painting: Painting) {
  var is_editing = false

  <menus.Menu aria-label="Manage the painting" class="icon">
    view label() { <Icon name={icons.ellipsis}/> }
    <menus.MenuItem on.click={@is_editing = true}>"Edit the label"</menus.MenuItem>
    <menus.MenuItem
      on.click={await Server.paintings.set_archived(painting.id, not painting.is_archived)}
    >
      if painting.is_archived { "Take out of the archive" } else { "Move to the archive" }
    </menus.MenuItem>
  </menus.Menu>
  if @is_editing {
    <LabelDialog painting={painting} on.close={@is_editing = false}/>
  }
}
