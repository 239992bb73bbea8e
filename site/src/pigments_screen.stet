// The lab's library of pigments.
import calls
import fields
import icons { Icon }
import extra/data_table
import widgets/dialog
import widgets/toasts
import ../../share/pigment { Pigment }
import ../../src/account
import ../../src/pigments
import ./common_form { CommonDialog }
import ./layout { Shell }
import ./paint { PigmentLabel, Symbol, heaviest_first }
import ./pigment_form { EditPigmentDialog, NewPigmentDialog }

// `contains` is what the search looks in, so that "Pb" and "lead" both find a pigment.
data Row { pigment: Pigment, contains: Text }

Row is fields.Fields

fn Row.new(pigment: Pigment) -> Row {
  words = heaviest_first(pigment.elements).map(element => "{element.symbol} {element.name}")
  Row { pigment, contains: words.join(" ") }
}

view PigmentsScreen() at "/pigments" in Shell {
  live library = await Server.pigments.list()
  live me = await Server.account.me()
  live usual = @library.flat_map(pigment => copy pigment.elements)
  var is_adding = false
  var editing_id: Text? = none
  var offered = List<Pigment>()

  fn offer_common() {
    @offered = await Server.pigments.missing_common()
    if @offered.is_empty() { toasts.show("The library already has them all.") }
  }

  <title>"Pigments"</title>
  <header>
    <hgroup>
      <h1>"Pigments"</h1>
      <p>"The candidates for every painting under study, and the elements that each contains."</p>
    </hgroup>
    if @me.is_senior {
      <button on.click={await offer_common()}>"Add the common pigments"</button>
      <button class="primary" on.click={@is_adding = true}>
        <Icon name={icons.plus}/>"New pigment"
      </button>
    }
  </header>
  <Library library={@library} may_change={@me.is_senior} on.edit={@editing_id = value}/>

  if not @offered.is_empty() {
    <CommonDialog offered={@offered} on.close={@offered = []}/>
  }
  if @is_adding {
    <NewPigmentDialog usual={@usual} on.close={@is_adding = false}/>
  }
  if @library.first_where(it => it.id == @editing_id) is some(pigment) {
    <EditPigmentDialog pigment={pigment} usual={@usual} on.close={@editing_id = none}/>
  }
}

view Library(library: List<Pigment>, may_change: Bool, on.edit: Text) {
  live columns = [
    data_table.column("pigment.name", "Pigment", cell_class: "card-top"),
    data_table.column("contains", "Elements"),
    data_table.column("pigment.formula", "Formula", sortable: false),
    data_table.actions_column("Actions", width: 96),
  ]
  live table = data_table.table(
    library.map(it => Row(it)),
    row => copy row.pigment.id,
    @columns,
    is_paged: false,
  )

  <data_table.Search table={@table} label="Name or element"/>
  <data_table.Table table={@table} label="Pigments" empty="No pigments have been entered yet.">
    view cell(row, field) {
      match field {
        "pigment.name" => <PigmentLabel pigment={row.pigment}/>
        "pigment.formula" => <span class="muted">{row.pigment.formula}</span>
        "contains" => <span class="symbols">
          for element in heaviest_first(row.pigment.elements) key element {
            <Symbol element={element}/>
          }
        </span>
        else => if may_change {
          <Actions pigment={row.pigment} on.edit={on.edit(row.pigment.id)}/>
        }
      }
    }
  </data_table.Table>
}

view Actions(pigment: Pigment, on.edit) {
  live decision = calls.deciding_on(pigment)

  <div class="row-actions">
    <button class="ghost icon small" aria-label="Edit {pigment.name}" on.click={on.edit()}>
      <Icon name={icons.pencil}/>
    </button>
    <button
      class="ghost icon small"
      aria-label="Remove {pigment.name}"
      on.click={
        detail = "It will no longer be a candidate for any painting under study."
        if await dialog.confirm(
          "Remove {pigment.name}?",
          detail: detail,
          accept: "Remove",
          is_destructive: true,
        ) {
          await Server.pigments.remove(@decision.seen)
        }
      }
    >
      <Icon name={icons.trash_2}/>
    </button>
  </div>
}
