// A painting's palette: where each candidate stands at every spot.
import fields
import icons { Icon }
import extra/data_table
import ../../share/pigment { Pigment }
import ../../share/standing { Standing, standing_of }
import ../../share/strata
import ../../src/studies { Study }
import ./paint { PigmentLabel }

// `standings` has one for each spot.
data Row { pigment: Pigment, standings: List<Standing> }

Row is fields.Fields

// The pigments that have the most evidence come first.
fn rows_of(study: Study) -> List<Row> {
  bases = study.spots.map(spot => strata.reports_for(spot.observations, none))
  rows = study.candidates.map(pigment => Row {
    pigment,
    standings: bases.map(reports => standing_of(reports, study.candidates, pigment)),
  })

  rows.sorted_by(row => Standing.all.map(wanted => -row.standings.count(it => it == wanted)))
}

pub view PaletteTable(study: Study) {
  live columns = [data_table.column("pigment.name", "Pigment")] + study.spots.map(
    spot => data_table.column("{spot.number}", "Spot {spot.number}", has_data: false)
  )
  live table =
    data_table.table(rows_of(study), row => copy row.pigment.id, @columns, is_paged: false)

  <ul class="key">
    for each_standing in Standing.all key each_standing {
      <li><Mark standing={each_standing} aria-hidden="true"/>{each_standing.title}</li>
    }
  </ul>
  <data_table.Table
    table={@table}
    label="Palette"
    empty="This painting has no candidates."
    cards={false}
    class="pin-first"
  >
    view cell(row, field) {
      if study.spots.find_where(spot => "{spot.number}" == field) is some(column) {
        <Mark standing={row.standings.get(column) else :possible}/>
      } else {
        <PigmentLabel pigment={row.pigment}/>
      }
    }
  </data_table.Table>
}

view Mark(standing: Standing, ...span) {
  <span class="standing {standing.name}" role="img" aria-label={standing.title} ...>
    match standing {
      :alone => <Icon name={icons.star}/>
      :linked | :possible => <Icon name={icons.circle}/>
      :ruled_out => <Icon name={icons.x}/>
    }
  </span>
}
