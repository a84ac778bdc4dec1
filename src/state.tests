// These tests break each rule in `State.rules` on purpose. The mutations never do, so nothing else
// would notice if a rule were weakened or removed.

import time

fn sample_state() -> State {
  var sample = State {}
  sample.companies.insert("orecorp", Company { name: "Orecorp", kind: :operator })
  sample.companies.insert("haulco", Company { name: "Haulco", kind: :contractor })
  sample.mines.insert("kestrel", mine_of("orecorp"))
  sample.employers.insert("olga", "orecorp")
  sample.employers.insert("hal", "haulco")
  sample
}

fn mine_of(operator_id: Str, name: Name = "Kestrel") -> Mine {
  first_day = time.Date { year: 2027, month: 1, day: 4 }
  Mine { name, district: "North", operator_id, first_day, last_day: none }
}

// Returns whether the rules let `user_id` make this edit. Ines is the only inspector.
fn is_allowed(user_id: Str, make_edit: fn(edit State)) -> Bool {
  before = sample_state()
  role: Role = if user_id == "ines" { :inspector } else { :reporter }
  var after = copy before, tx = saved_state.fake_tx(user_id, Moment.epoch(), role.rank())
  make_edit(edit after)
  saved_state.run_rules(before, after, edit tx)
  tx.broken_rule is none
}

test "only an inspector sets someone else's name" {
  expect is_allowed(each("olga", "ines"), db => db.names.put("olga", "Olga"))
  expect not is_allowed("dan", db => db.names.put("olga", "Olga"))
}

test "only an inspector changes the register" {
  (id, company) = (each("orecorp", "new"), Company { name: "Minecorp", kind: :operator })
  expect is_allowed("ines", db => db.companies.put(id, company))
  expect not is_allowed("olga", db => db.companies.put(id, company))
  expect is_allowed("ines", db => db.mines.put("kestrel", mine_of("orecorp", "Falcon")))
  expect not is_allowed("olga", db => db.mines.put("kestrel", mine_of("orecorp", "Falcon")))
}

test "a company stays in the register, as the same kind" {
  as_contractor = Company { name: "Orecorp", kind: :contractor }
  expect not is_allowed("ines", db => db.companies.put("orecorp", as_contractor))
  expect not is_allowed("ines", db => db.companies.remove("orecorp"))
}

test "a mine stays in the register, with an operator" {
  expect not is_allowed("ines", db => db.mines.put("kestrel", mine_of(each("haulco", "nobody"))))
  expect not is_allowed("ines", db => db.mines.remove("kestrel"))
}

test "only an inspector links someone to a company" {
  expect is_allowed("ines", db => db.employers.put("hal", "orecorp"))
  expect not is_allowed(each("hal", "olga"), db => db.employers.put("hal", "orecorp"))
  expect not is_allowed("olga", db => db.employers.remove("hal"))
}
