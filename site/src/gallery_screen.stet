// The first screen, with a card for each painting.
import icons { Icon }
import router
import text_search
import ../../src/account
import ../../src/example
import ../../src/paintings { Label }
import ../../src/studies { Summary }
import ./layout { Shell }
import ./painting_forms { NewPaintingDialog }
import ./picture { Photo }

view GalleryScreen(archived: Bool = false, edit search: Text = "") at "/" in Shell {
  live summaries = await Server.studies.list(archived)
  live me = await Server.account.me()
  live shown = @summaries.filter(summary => is_match(summary.painting.label, @search))
  var is_adding = false

  <title>"Paintings"</title>
  <header>
    <hgroup>
      <h1>
        if archived { "Archived paintings" } else { "Paintings" }
      </h1>
      <p>"Open one to see which pigments remain possible at each of its spots."</p>
    </hgroup>
    if @me.is_senior {
      <button class="primary" on.click={@is_adding = true}>
        <Icon name={icons.plus}/>"New painting"
      </button>
    }
  </header>
  <div class="row">
    <input
      type="search"
      aria-label="Search"
      placeholder="Title, artist or number"
      value={edit @search}
    />
    if archived {
      <a class="end" href="/">"Paintings under study"</a>
    } else {
      <a class="end" href="/?archived=true">"Archive"</a>
    }
  </div>
  if not @shown.is_empty() {
    <ul class="gallery">
      for summary in @shown key summary.painting.id { <Card summary={summary}/> }
    </ul>
  } else if not @summaries.is_empty() {
    <p class="empty">"No painting matches that."</p>
  } else if archived {
    <p class="empty">"No painting has been archived."</p>
  } else {
    <NothingYet is_senior={@me.is_senior}/>
  }
  if @is_adding { <NewPaintingDialog on.close={@is_adding = false}/> }
}

view NothingYet(is_senior: Bool) {
  <div class="empty">
    <Icon name={icons.microscope}/>
    <h2>"No paintings are under study"</h2>
    if is_senior {
      <p>
        "Enter your " <a href="/pigments">"candidate pigments"</a>
        " and add a painting. Or look around first in an invented example, which also adds the common pigments to the library."
      </p>
      <button
        on.click={
          id = await Server.example.load()
          router.push("/paintings/{id}")
        }
      >
        "Load an example"
      </button>
    } else {
      <p>"A senior scientist can add one, and then you can mark spots on it."</p>
    }
  </div>
}

fn is_match(label: Label, search: Str) -> Bool {
  text_search.contains("{label.title} {label.artist} {label.inventory_number}", search)
}

// Joins the parts of a label that aren't blank, apart from its title.
pub fn byline(label: Label) -> Text {
  parts: List<Text> = [label.artist, label.made, label.inventory_number]
  parts.filter(part => not part.is_blank()).join(" · ")
}

view Card(summary: Summary) {
  live painting = summary.painting

  <li class="card">
    <div class="mat"><Photo painting={@painting}/></div>
    <div class="caption">
      <h2><a href="/paintings/{@painting.id}">{@painting.label.title}</a></h2>
      <p class="muted">{byline(@painting.label)}</p>
      <p class="row tally">
        <span>
          "{summary.spots.with_noun("spot", "spots")}, {summary.findings.with_noun("finding", "findings")}"
        </span>
        if summary.undecided > 0 {
          <span class="badge warning">"{summary.undecided} undecided"</span>
        }
        if summary.unexplained > 0 {
          <span class="badge danger">"{summary.unexplained} unexplained"</span>
        }
      </p>
    </div>
  </li>
}
