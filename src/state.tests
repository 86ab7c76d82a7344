// These tests break each rule on purpose. The mutations never do, so nothing else would notice if
// one were weakened or removed.
import time

fn sample_state() -> State {
  var sample = State {}
  new_year = time.Date.of(2026, 8, 15) else never
  sample.calendars.insert("shahenshahi", Calendar { name: "Shahenshahi", new_year })
  sample
}

// Whether the rules let someone make this edit to the sample.
fn is_allowed(user_id: Str, role: Role, make_edit: fn(edit State)) -> Bool {
  before = sample_state()
  var after = copy before, tx = saved_state.fake_tx(user_id, Moment.epoch(), role.rank())
  make_edit(edit after)
  saved_state.run_rules(before, after, edit tx)
  tx.broken_rule is none
}

test "only an administrator can set someone else's name" {
  expect is_allowed("mistry", :family, db => db.names.put("mistry", "Mistry"))
  expect not is_allowed("kotwal", :priest, db => db.names.put("mistry", "Mistry"))
  expect is_allowed("office", :administrator, db => db.names.put("mistry", "Mistry"))
}

test "only an administrator can change the calendars" {
  role = each(Role.family, Role.priest, Role.administrator)
  can_rename = is_allowed("someone", role, db => {
    _ = db.calendars.update("shahenshahi", calendar => { calendar.name = "Shenshai" })
  })

  expect can_rename == (role is :administrator)
}
