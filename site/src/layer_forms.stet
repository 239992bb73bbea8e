// How someone adds a layer to a spot, renames one or removes one.
import calls
import drafts
import editing { Draft }
import icons { Icon }
import widgets/dialog
import widgets/menus
import ../../src/layers { NewLayer }
import ../../src/state { LayerName }
import ../../src/studies { Layer, Spot }
import ./layout { Field, FormButtons }

pub view AddLayer(painting_id: Text, spot: Spot) {
  var is_adding = false

  <button class="ghost small end" on.click={@is_adding = true}>
    <Icon name={icons.layers}/>"Add a layer"
  </button>
  if @is_adding {
    <NewLayerDialog painting_id={painting_id} spot={spot} on.close={@is_adding = false}/>
  }
}

// As in worksheet.stet, the dialog shows the position that it offers until the first entry, and
// every entry keeps what's shown. Devices have stored these fields by their names and types.
// `is_placed` is false until the first entry.
data Sheet { name: LayerName, under: Int? = none, is_placed: Bool = false }

fn shown(draft: Draft<Sheet>, offered: Int?) -> Int? {
  if draft.is_placed.value() == true { draft.under.value() } else { offered }
}

fn keep(edit draft: Draft<Sheet>, under: Int?) {
  draft.under.set(under)
  draft.is_placed.set(true)
}

view NewLayerDialog(painting_id: Text, spot: Spot, on.close) {
  var draft = Draft<Sheet>.blank()

  // A cross-section is usually listed from the surface down.
  live offered = spot.layers.last()?.number
  live under = shown(@draft, @offered)

  fn enter(above: Int?) { keep(edit @draft, above) }

  fn add(sheet: Sheet) {
    _ = await Server.layers.add(painting_id, spot.number, NewLayer {
      name: sheet.name,
      under: @under,
    })
  }

  <dialog.AlertDialog aria-label="New layer" on.close={on.close()}>
    <h2>"Add a layer at spot {spot.number}"</h2>
    <form
      edits={edit @draft}
      key={spot.number}
      on.submit={
        await add(form)
        form.reset()
        on.close()
      }
    >
      <Field
        label="Name"
        value={edit @draft.name}
        on.input={enter(@under)}
        placeholder="Ground"
        required
        autocomplete="off"
        autofocus
      />
      <label>
        "Position"
        <select value={@under} on.change={enter(value)}>
          <option value="">"On the surface"</option>
          for layer in spot.layers { <option value={layer.number}>"Under {layer.name}"</option> }
          if @under is some(gone) and not spot.layers.any(it => it.number == gone) {
            <option value={gone}>"Under a layer that has been removed"</option>
          }
        </select>
      </label>
      <small class="muted">"Layers can't be reordered afterward."</small>
      <drafts.Autosave name="new layer"/>
      <FormButtons label="Add the layer" on.cancel={on.close()}/>
    </form>
  </dialog.AlertDialog>
}

pub view LayerMenu(painting_id: Text, number: Int, layer: Layer, may_remove: Bool) {
  live decision = calls.deciding_on(layer.name)
  var is_renaming = false

  action remove() {
    skip if running

    question = "Remove the layer “{layer.name}”?"
    if await dialog.confirm(question, accept: "Remove", is_destructive: true) {
      await Server.layers.remove(painting_id, number, layer.number, @decision.seen)
    }
  }

  if layer.may_change {
    <menus.Menu aria-label="Manage the layer" class="icon ghost">
      view label() { <Icon name={icons.ellipsis}/> }
      <menus.MenuItem on.click={@is_renaming = true}>"Rename the layer"</menus.MenuItem>
      if may_remove {
        <menus.MenuItem on.click={remove()}>"Remove the layer"</menus.MenuItem>
      }
    </menus.Menu>
  }

  // As with a spot, this stays if a colleague reports meanwhile, so that Save can say why it's
  // refused.
  if @is_renaming {
    <RenameDialog
      painting_id={painting_id}
      number={number}
      layer={layer}
      on.close={@is_renaming = false}
    />
  }
}

view RenameDialog(painting_id: Text, number: Int, layer: Layer, on.close) {
  var draft = Draft.of(layer.name)

  <dialog.AlertDialog aria-label="The layer's name" on.close={on.close()}>
    <h2>"Rename “{layer.name}”"</h2>
    <form
      edits={edit @draft}
      key={layer.number}
      on.submit={
        await Server.layers.rename(painting_id, number, layer.number, form)
        on.close()
      }
    >
      <Field label="Name" value={edit @draft} required autocomplete="off" autofocus/>
      <drafts.Autosave name="layer {layer.number}"/>
      <FormButtons label="Save" on.cancel={on.close()}/>
    </form>
  </dialog.AlertDialog>
}
