// Reading what the page shows, and steps on it that tests of several subjects take.
import test_tabs { BrowserTab, css, role }
import server/scenarios { TestClient }
import ../../share/elements { Element }
import ../../share/reasoning { Outcome }

pub fn choose(tab: BrowserTab, title: Str) { tab.click(css("[role=tab] .name", text: title)) }

// What's shown for one layer, or for the whole spot.
pub data Shown { ruled_out: List<Text> = [], marked: List<Text> = [], warnings: List<Text> = [] }

pub fn shown(tab: BrowserTab, title: Str) -> Shown {
  choose(tab, title)
  expect tab.texts(css(".viewing")) == [Text(title)]
  Shown {
    ruled_out: tab.texts(css(".ruled-out s")),
    marked: tab.texts(css(".diagram .marked .pigment-label")).sorted(),
    warnings: tab.texts(css(".alert strong")),
  }
}

// What the stack says in one row. The whole spot's is the first.
pub fn band(tab: BrowserTab, row: Int) -> List<Text> {
  tab.texts(css("[role=tab]:nth-child({row}) :is(.name, .symbol, .pigment-label, .badge, small)"))
}

pub fn tally(client: TestClient) -> List<Text> { client.open_tab("/").texts(css(".tally > *")) }

pub fn links(tab: BrowserTab, kind: Str) -> List<Text> {
  List.filled_by(tab.count(css(".between path")), i => i + 1).filter_map(place => {
    path = css(".between path:nth-of-type({place})")
    if tab.attribute(path, "class") == kind { tab.attribute(path, "d") } else { none }
  })
}

// Reads the drawing as a person would, by following each line to the rows that its ends are level
// with.
pub fn drawn_links(tab: BrowserTab) -> List<Text> {
  symbols = tab.texts(css(".elements .symbol"))
  names = tab.texts(css(".pigments .pigment-label"))
  kinds: List<Text> = ["only", "shared", "undecided"]
  kinds.flat_map(kind => {
    links(tab, kind).map(path => {
      numbers = path.words().list().filter_map(word => word.to_int())
      (from, to) = (numbers[0], numbers[numbers.size - 1])
      "{symbols[from * symbols.size / 1000]} to {names[to * names.size / 1000]}: {kind}"
    })
  })
}

pub fn tile_of(element: Element) -> Text {
  css(".periodic-table > div:nth-of-type({element.number()}) .tile")
}

pub fn outcome_shown(tab: BrowserTab, element: Element) -> Outcome? {
  classes = tab.attribute(tile_of(element), "class") else ""
  classes.words().list().filter_map(name => Outcome.from_name(name)).first().map(it => copy it)
}

// Chooses where the one measurement that can be moved should go, and returns what the page asks.
pub fn begin_move(tab: BrowserTab, title: Str) -> List<Text> {
  tab.click("Move to…")
  tab.click(role(:menuitem, title))
  tab.texts(css("dialog h2"))
}

pub fn move_to(tab: BrowserTab, title: Str) {
  _ = begin_move(tab, title)
  tab.click("Move")
}
