// These tests break each rule in `State.rules` on purpose. The mutations never do, so nothing else
// would notice if a rule were weakened or removed.
import ./pigments { details_of }

fn sample_state() -> State {
  var sample = State {}
  sample.pigments.insert("chalk", details_of("Chalk", [:calcium]).to_saved())
  sample.paintings.insert("lemons", painting_of("Lemons"))
  sample
}

fn painting_of(title: Title) -> Painting {
  Painting { title, artist: "", made: "", inventory_number: "" }
}

// Returns whether the rules let `user_id` make this edit to the sample.
fn is_allowed(user_id: Str, role: Role, make_edit: fn(edit State)) -> Bool {
  before = sample_state()
  var after = copy before, tx = saved_state.fake_tx(user_id, Moment.epoch(), role.rank())
  make_edit(edit after)
  saved_state.run_rules(before, after, edit tx)
  tx.broken_rule is none
}

test "only a senior scientist sets someone else's name" {
  expect is_allowed("ann", :analyst, db => db.names.put("ann", "Ann"))
  expect not is_allowed("bo", :analyst, db => db.names.put("ann", "Ann"))
  expect is_allowed("bo", :senior, db => db.names.put("ann", "Ann"))
}

test "only a senior scientist changes the pigments" {
  (id, azurite) = (each("chalk", "new"), details_of("Azurite", [:copper]).to_saved())
  expect is_allowed("sam", :senior, db => db.pigments.put(id, azurite))
  expect not is_allowed("ann", :analyst, db => db.pigments.put(id, azurite))
  expect not is_allowed("ann", :analyst, db => db.pigments.remove("chalk"))
}

test "only a senior scientist changes the paintings" {
  id = each("lemons", "new")
  expect is_allowed("sam", :senior, db => db.paintings.put(id, painting_of("Pears")))
  expect not is_allowed("ann", :analyst, db => db.paintings.put(id, painting_of("Pears")))
}
