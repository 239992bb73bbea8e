// A painting's palette: where each candidate stands at every spot, and in each of its layers.
import fields
import icons { Icon }
import extra/data_table
import ../../share/conclusions { Conclusions }
import ../../share/pigment { Pigment }
import ../../share/standing { Standing }
import ../../src/studies { Spot, Study }
import ./paint { PigmentLabel }

// A spot, or one of its layers.
data Column { field: Text, label: Text, concluded: Conclusions }

fn columns_of(spot: Spot, candidates: [Pigment]) -> List<Column> {
  whole = Column {
    field: "{spot.number}",
    label: "Spot {spot.number}",
    concluded: Conclusions(spot.observations, none, candidates),
  }

  [whole] + spot.layers.map(layer => Column {
    field: "{spot.number}-{layer.number}",
    label: "{spot.number}: {layer.name}",
    concluded: Conclusions(spot.observations, layer.number, candidates),
  })
}

// `standings` has one for each column.
data Row { pigment: Pigment, standings: List<Standing> }

Row is fields.Fields

// The pigments that have the most evidence come first.
fn rows_of(study: Study, shown: [Column]) -> List<Row> {
  rows = study.candidates.map(pigment => Row {
    pigment,
    standings: shown.map(column => column.concluded.standing_of(pigment)),
  })

  rows.sorted_by(row => Standing.all.map(wanted => -row.standings.count(it => it == wanted)))
}

pub view PaletteTable(study: Study) {
  live shown = study.spots.flat_map(spot => columns_of(spot, study.candidates))
  live columns = [data_table.column("pigment.name", "Pigment")]
    + @shown.map(column => data_table.column(column.field, column.label, has_data: false))
  live table =
    data_table.table(rows_of(study, @shown), row => copy row.pigment.id, @columns, is_paged: false)

  <ul class="key">
    for each_standing in Standing.all key each_standing {
      <li><Mark standing={each_standing} aria-hidden="true"/>{each_standing.title}</li>
    }
  </ul>
  <data_table.Table
    table={@table}
    label="Palette"
    empty="This painting has no candidates."
    cards={false}
    class="pin-first wrapped"
  >
    view cell(row, field) {
      if @shown.find_where(it => it.field == field) is some(column) {
        <Mark standing={row.standings.get(column) else :possible}/>
      } else {
        <PigmentLabel pigment={row.pigment}/>
      }
    }
  </data_table.Table>
}

view Mark(standing: Standing, ...span) {
  <span class="standing {standing.name}" role="img" aria-label={standing.title} ...>
    match standing {
      :alone => <Icon name={icons.star}/>
      :linked | :possible => <Icon name={icons.circle}/>
      :ruled_out => <Icon name={icons.x}/>
    }
  </span>
}
