// Whatever someone has entered in a dialog stays until they save it, cancel it or sign out.
import calls { Edit, Seen }
import test_tabs { BrowserTab, TabStorageArea, css, role }
import server/scenarios { TestClient, wait }
import ../share/reasoning { reports_of }
import ../share/strata { observed_in }
import ./layers
import ./main { play }
import ./paintings
import ./pigments
import ./spots
import ./studies
import ./helpers/accounts { sign_in_by_form, signed_in }
import ./helpers/lab {
  Lab, add_layer, ground, label_of, layer_names, layered_lab, mark_spot, middle, paint,
  painting_with_spot,
}
import ./helpers/library { add_pigment, details_of, pigment_named }
import ./helpers/measurements { record }
import ./helpers/screen { outcome_shown }

with scenarios, test_tabs

// Every dialog in which the lab's work is entered. Add a case for each new one.
table Form     | button: Str {
  measurement  | "Report"
  new_spot     | "Add the spot"
  edit_spot    | "Save"
  new_layer    | "Add the layer"
  edit_layer   | "Save"
  new_pigment  | "Add to the library"
  edit_pigment | "Save"
  common       | "Add 27 pigments"
  new_painting | "Add the painting"
  edit_label   | "Save"
}

table address_of(form: Form, painting_id: Str) -> Text {
  :measurement or :edit_spot               | _ => "/paintings/{painting_id}/spots/1"
  :new_layer or :edit_layer                | _ => "/paintings/{painting_id}/spots/1?layer=1"
  :new_spot or :edit_label                 | _ => "/paintings/{painting_id}"
  :new_pigment or :edit_pigment or :common | _ => "/pigments"
  :new_painting                            | _ => "/"
}

table way_in(form: Form) -> List<Text> {
  :measurement  => ["Report findings"]
  :new_spot     => ["Mark a spot"]
  :edit_spot    => ["Manage the spot", "Move or rename it"]
  :new_layer    => ["Add a layer"]
  :edit_layer   => ["Manage the layer", "Rename the layer"]
  :new_pigment  => ["New pigment"]
  :edit_pigment => ["Edit Chalk"]
  :common       => ["Add the common pigments"]
  :new_painting => ["New painting"]
  :edit_label   => ["Manage the painting", "Edit the label"]
}

fn open(tab: BrowserTab, form: Form) {
  if tab.count(css("dialog")) > 0 { return }
  for target in way_in(form) { tab.click(target) }
}

fn fill_in(tab: BrowserTab, form: Form) {
  match form {
    :measurement => {
      tab.type("Instrument", "pixe")
      tab.type("Note", "Unsent")
      for target in ["Lead", "Mark the rest absent"] { tab.click(target) }
    }
    :new_spot | :edit_spot => {
      tab.type("Description", "Unsent")
      tab.type("From the left", "900")
    }
    :new_layer | :edit_layer => tab.type("Name", "Unsent")
    :new_pigment | :edit_pigment => {
      tab.type("Name", "Unsent")
      tab.click("Arsenic")
    }
    :common => tab.click("Smalt")
    :new_painting | :edit_label => tab.type("Title", "Unsent")
  }

  wait(2s)
}

fn is_saved(admin: TestClient, form: Form, painting_id: Str) -> Bool {
  study = admin.send(Server.studies.one(painting_id))
  match form {
    :measurement => study.spots[0].observations
        == observed_in(none, reports_of(found: [:lead], absent: [:calcium]))
      and record(admin, painting_id).all(it => it.instrument is :pixe and it.note == "Unsent")
    :new_spot | :edit_spot =>
      study.spots.any(it => it.details.description == "Unsent" and it.details.across == 900)
    :new_layer | :edit_layer => study.spots[0].layers.last()?.name == "Unsent"
    :new_pigment | :edit_pigment =>
      study.candidates.any(it => it.name == "Unsent" and it.elements.has(:arsenic))
    :common => study.candidates.size == 28 and not study.candidates.any(it => it.name == "Smalt")
    :new_painting | :edit_label =>
      admin.send(Server.studies.list(false)).any(it => it.painting.label.title == "Unsent")
  }
}

// Returns the admin, a painting's id, and a tab in which the form has been filled in.
fn half_done(form: Form) -> (TestClient, Text, BrowserTab) {
  admin = signed_in("admin")
  id = painting_with_spot(admin)
  _ = add_pigment(admin, "Chalk", [:calcium])
  if form is :new_layer | :edit_layer { _ = add_layer(admin, id, "Paint") }
  tab = admin.open_tab("/account")
  tab.visit(address_of(form, id))
  open(tab, form)
  fill_in(tab, form)
  (admin, id, tab)
}

test "a dialog has a yellow bar only when that has something to say" {
  set_time_limit(2m)
  play(() => {
    (_, _, tab) = half_done(:measurement)
    expect not tab.is_visible(css("dialog .draft"))
    tab.reload()
    expect tab.bounding_box(css("dialog .draft")).height > 0.0
  })
}

type Interruption = reload | back | escape

test "what's entered in a dialog outlasts an interruption, and is then saved" {
  set_time_limit(5m)
  form = each(Form.all)
  play(() => {
    (admin, id, tab) = half_done(form)
    match each(Interruption.all) {
      :reload => tab.reload()
      :back => {
        tab.back()
        tab.forward()
      }
      :escape => escape(tab)
    }

    wait(2s)
    open(tab, form)
    tab.click(form.button)
    expect is_saved(admin, form, id)

    tab.visit(address_of(form, id))
    expect tab.count(css("dialog")) == 0 and tab.stored_keys(:unsent).is_empty()
  })
}

// An instrument's computer is often shared, and findings are for the lab's people alone.
test "nothing that was canceled, or left at a sign-out, comes back" {
  set_time_limit(5m)
  form = each(Form.all)
  play(() => {
    (_, id, tab) = half_done(form)
    if each(false, true) {
      tab.click("Cancel")
    } else {
      escape(tab)
      for target in ["Account menu", "Sign out"] { tab.click(target) }
      sign_in_by_form(tab, "admin", "a-password")
    }

    tab.visit(address_of(form, id))
    open(tab, form)
    expect not tab.screen().contains("Unsent")
    if form is :common { expect tab.is_checked("Smalt") }
  })
}

// ## Coming back as it was left

fn escape(tab: BrowserTab) {
  tab.press("escape")
  if tab.count(css("dialog")) > 0 { tab.press("escape") }  // The first closed a tooltip.
}

fn report_by_sem_eds(tab: BrowserTab) {
  tab.click("Report findings")
  tab.type("Instrument", "sem_eds")
  for target in ["Lead", "Report"] { tab.click(target) }
}

test "a measurement comes back on the instrument that it began with, and Cancel erases it" {
  set_time_limit(2m)
  play(() => {
    Lab { bo, id, .. } = layered_lab()
    tab = bo.open_tab("/paintings/{id}/spots/1")
    report_by_sem_eds(tab)
    for target in ["Report findings", "Copper"] { tab.click(target) }
    tab.type("Note", "Section 4")
    tab.reload()
    expect tab.value("Instrument") == "sem_eds" and tab.value("Note") == "Section 4"
    expect outcome_shown(tab, :copper) == :found
    tab.click("Cancel")
    tab.reload()
    expect tab.count(css("dialog")) == 0
  })
}

test "a layer comes back in its position after a colleague adds another, and Cancel erases it" {
  set_time_limit(2m)
  play(() => {
    Lab { ann, bo, id, .. } = layered_lab()
    tab = bo.open_tab("/paintings/{id}/spots/1")
    tab.click("Add a layer")
    tab.type("Name", "Glaze")
    escape(tab)
    size = add_layer(ann, id, "Size", under: ground)
    wait(15s)
    tab.click("Add a layer")
    expect tab.value("Name") == "Glaze" and tab.value("Position") == "{ground}"
    for target in ["Cancel", "Add a layer"] { tab.click(target) }
    expect tab.value("Name") == "" and tab.value("Position") == "{size}"
    expect not tab.screen().contains("You typed")
  })
}

test "a layer isn't added under one that has been removed, or twice after a lost reply" {
  set_time_limit(2m)
  play(() => {
    Lab { ann, bo, id, .. } = layered_lab()
    tab = bo.open_tab("/paintings/{id}/spots/1")
    begin(tab, :new_layer)
    ann.send(Server.layers.remove(id, 1, ground, Seen.of("Ground")))
    tab.reload()
    for target in ["Add a layer", "Add the layer"] { tab.click(target) }
    expect tab.has_text(css("dialog"), "The layer “Ground” has been removed.")

    tab.type("Position", "")
    tab.set_network(:late_reply(20s))
    tab.click("Add the layer")
    tab.reload()
    wait(1m)
    expect layer_names(bo, id) == ["Unsent", "Paint"]
    tab.click("Add a layer")
    expect tab.value("Name") == ""
  })
}

// The first takes text. The rest are left as the dialog offers them.
table fields(form: Form) -> List<Text> {
  :measurement  => ["Note", "Instrument", "Layer"]
  :new_spot     => ["Description", "From the left", "From the top"]
  :edit_spot    => ["Description"]
  :new_layer    => ["Name", "Position"]
  :edit_layer   => ["Name"]
  :new_pigment  => ["Name", "Color"]
  :edit_pigment => ["Name"]
  :common       => []
  :new_painting => ["Title"]
  :edit_label   => ["Title"]
}

fn entered(tab: BrowserTab, form: Form) -> List<Text> {
  fields(form).map(label => tab.value(label)) + tab.texts(
    css(
      "dialog :is(label:has([type=checkbox]:not(:checked)) .pigment-label, .tile.found, .brushes [aria-pressed=true])"
    )
  )
}

fn begin(tab: BrowserTab, form: Form) {
  open(tab, form)
  if fields(form).first() is some(label) { tab.type(label, "Unsent") } else { tab.click("Smalt") }
  if form is :measurement {
    for target in ["Copper", role(:button, "Absent")] { tab.click(target) }
  }

  wait(2s)
}

// Changes all that a dialog might start from, including the very text that's being edited.
fn change_everything(lab: Lab) {
  Lab { sam, id, .. } = lab
  _ = add_layer(sam, id, "Size", under: ground)
  _ = add_layer(sam, id, "Varnish")
  _ = sam.send(Server.layers.rename(id, 1, paint, Edit.of("Paint", "Glaze")))
  _ = sam.send(Server.spots.correct(id, 1, Edit.of(middle("Sky"), middle("Sea"))))
  _ = mark_spot(sam, id)
  label = sam.send(Server.studies.one(id)).painting.label
  _ = sam.send(Server.paintings.relabel(id, Edit.of(label, label_of("Pears"))))
  _ = add_pigment(sam, "Umber", [:iron, :manganese])
  chalk = pigment_named(sam, "Chalk")
  change = Edit.of(details_of("Chalk", [:calcium]), details_of("Chalk", [:calcium, :carbon]))
  _ = sam.send(Server.pigments.update(chalk.id, change))
}

fn is_on_device(tab: BrowserTab, text: Str) -> Bool {
  TabStorageArea.all.any(area => {
    tab.stored_keys(area).any(key => tab.stored(area, key)?.contains(text) == true)
  })
}

test "whatever has changed, a dialog comes back as it was left, and Cancel leaves nothing" {
  set_time_limit(5m)
  form = each(Form.all)
  play(() => {
    lab = layered_lab()
    tab = signed_in("admin").open_tab(address_of(form, lab.id))
    if form is :measurement { report_by_sem_eds(tab) }
    begin(tab, form)
    left = entered(tab, form)
    escape(tab)
    change_everything(lab)
    wait(15s)
    for is_reloaded in [false, true] {
      if is_reloaded { tab.reload() }
      open(tab, form)
      expect entered(tab, form) == left
    }

    tab.click("Cancel")
    expect tab.stored_keys(:unsent).is_empty() and not is_on_device(tab, "Unsent")
  })
}

test "Cancel erases what closed tabs left in that dialog too, but not an open tab's work" {
  set_time_limit(5m)
  form = each(Form.all)
  play(() => {
    (admin, address) = (signed_in("admin"), address_of(form, layered_lab().id))
    tabs = List.filled_by(3, _ => admin.open_tab(address))
    for tab in tabs { begin(tab, form) }
    left = entered(tabs[1], form)

    // A page learns that another tab has closed when the person comes back to it.
    tabs[2].hide()
    tabs[0].close()
    tabs[2].show()
    wait(2s)
    tabs[2].click("Cancel")
    expect tabs[1].stored_keys(:unsent).size == 1 and entered(tabs[1], form) == left
    tabs[1].click("Cancel")
    expect tabs[1].stored_keys(:unsent).is_empty() and not is_on_device(tabs[1], "Unsent")
  })
}

test "Cancel leaves the work in other dialogs alone" {
  set_time_limit(2m)
  play(() => {
    (id, tab) = (layered_lab().id, signed_in("admin").open_tab("/"))
    others: List<Form> = [:new_pigment, :new_spot, :new_layer]
    for form in others {
      tab.visit(address_of(form, id))
      begin(tab, form)
      escape(tab)
    }

    if each(false, true) { tab.reload() }
    begin(tab, :measurement)
    tab.click("Cancel")
    for form in others {
      tab.visit(address_of(form, id))
      open(tab, form)
      expect entered(tab, form)[0] == "Unsent"
    }
  })
}

test "Cancel leaves nothing of an invitation or a person's new name" {
  set_time_limit(2m)
  steps: List<Text> = each(["Invite someone"], ["Manage bo@example.com", "Rename"])
  play(() => {
    tab = layered_lab().sam.open_tab("/people")
    for is_last in [false, true] {
      for target in steps { tab.click(target) }
      tab.type("Their name", "Unsent")
      wait(2s)
      if is_last { tab.click("Cancel") } else { tab.reload() }
    }

    expect not is_on_device(tab, "Unsent")
  })
}
