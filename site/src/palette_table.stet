// A painting's palette: where each candidate stands at every spot.
import fields
import icons { Icon }
import extra/data_table
import ../../share/pigment { Pigment }
import ../../share/reasoning { Report }
import ../../src/studies { Study }
import ./paint { PigmentLabel }

table Standing | title: Str {
  alone        | "Alone explains a finding"
  linked       | "Could explain a finding"
  possible     | "Not ruled out"
  ruled_out    | "Ruled out"
}

fn standing(reports: [Report], candidates: [Pigment], pigment: Pigment) -> Standing {
  if not reasoning.is_possible(reports, pigment) { return :ruled_out }
  if not reasoning.explained_only_by(reports, candidates, pigment).is_empty() { return :alone }
  if pigment.elements.any(it => reasoning.verdict(reports, it) is :found) {
    :linked
  } else {
    :possible
  }
}

// `standings` has one for each spot.
data Row { pigment: Pigment, standings: List<Standing> }

Row is fields.Fields

// The pigments that have the most evidence come first.
fn rows_of(study: Study) -> List<Row> {
  rows = study.candidates.map(pigment => Row {
    pigment,
    standings: study.spots.map(spot => standing(spot.reports, study.candidates, pigment)),
  })

  rows.sorted_by(row => Standing.all.map(wanted => -row.standings.count(it => it == wanted)))
}

pub view PaletteTable(study: Study) {
  live columns = [data_table.column("pigment.name", "Pigment")] + study.spots.map(
    spot => data_table.column("{spot.number}", "Spot {spot.number}", has_data: false)
  )
  live table =
    data_table.table(rows_of(study), row => copy row.pigment.id, @columns, is_paged: false)

  <ul class="key">
    for each_standing in Standing.all key each_standing {
      <li><Mark standing={each_standing} aria-hidden="true"/>{each_standing.title}</li>
    }
  </ul>
  <data_table.Table
    table={@table}
    label="Palette"
    empty="This painting has no candidates."
    cards={false}
    class="pin-first"
  >
    view cell(row, field) {
      if study.spots.find_where(spot => "{spot.number}" == field) is some(column) {
        <Mark standing={row.standings.get(column) else :possible}/>
      } else {
        <PigmentLabel pigment={row.pigment}/>
      }
    }
  </data_table.Table>
}

view Mark(standing: Standing, ...span) {
  <span class="standing {standing.name}" role="img" aria-label={standing.title} ...>
    match standing {
      :alone => <Icon name={icons.star}/>
      :linked | :possible => <Icon name={icons.circle}/>
      :ruled_out => <Icon name={icons.x}/>
    }
  </span>
}
