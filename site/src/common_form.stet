// The dialog in which a senior scientist chooses which of the common pigments to add.
import calls
import drafts
import editing { Draft }
import widgets/dialog
import widgets/toasts
import ../../share/pigment { Pigment }
import ../../src/pigments
import ./layout { FormButtons }
import ./paint { PigmentLabel }

data Choices { left_out: List<Text> = [] }

// `offered` is as it was when this opened, so that nothing joins the list unnoticed.
pub view CommonDialog(offered: List<Pigment>, on.close) {
  var draft = Draft<Choices>.blank()
  live left_out = @draft.left_out.value() else panic("any names will do")
  live ticked = offered.map(it => Text(it.name)).filter(name => not @left_out.has(name))

  fn tick(name: Text, is_ticked: Bool) {
    others = @left_out.filter(other => other != name)
    @draft.left_out.set(if is_ticked { others } else { others + [name] })
  }

  fn add() {
    if @ticked.is_empty() { fail calls.invalid("Tick at least one pigment.") }
    added = await Server.pigments.add_common(@ticked)
    toasts.show("Added {added.with_noun("pigment", "pigments")}.", kind: :success)
  }

  <dialog.AlertDialog aria-label="Common pigments" class="roomy" on.close={on.close()}>
    <hgroup>
      <h2>"Add these common pigments?"</h2>
      <p>
        "Each becomes a candidate for every painting under study. Untick any to leave it out, as when the lab has renamed or removed it."
      </p>
    </hgroup>
    <form
      edits={edit @draft}
      key={1}
      on.submit={
        await add()
        form.reset()
        on.close()
      }
    >
      <div class="choices">
        for pigment in offered {
          <label>
            <input
              type="checkbox"
              checked={@ticked.has(pigment.name)}
              on.change={tick(pigment.name, checked)}
            />
            <PigmentLabel pigment={pigment}/>
          </label>
        }
      </div>
      <drafts.Autosave name="common pigments"/>
      <FormButtons
        label="Add {@ticked.size.with_noun("pigment", "pigments")}"
        on.cancel={on.close()}
      />
    </form>
  </dialog.AlertDialog>
}
