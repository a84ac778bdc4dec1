// The weeks, people, companies and mines that scenes begin with.
import time
import server/scenarios { TestClient, move_clock }
import ../../share/register { MineDetails }
import ../../share/weeks { Week }
import ../companies
import ../mines
import ./accounts { invited }
import ./cast
import ./steps { add_mine, report, review, set_contractor_dates, set_mine_dates }

// A scene starts on the Monday of `this_week`.
pub const this_week: Week = time.Date { year: 2027, month: 3, day: 1 }
pub const last_week: Week = time.Date { year: 2027, month: 2, day: 22 }
pub const week_before: Week = time.Date { year: 2027, month: 2, day: 15 }
pub const after_new_year: Week = time.Date { year: 2027, month: 1, day: 4 }
pub const new_year: Week = time.Date { year: 2026, month: 12, day: 28 }
pub const christmas: Week = time.Date { year: 2026, month: 12, day: 21 }

pub fn date(text: Str) -> time.Date { time.Date.parse(text) else panic("that isn't a date") }

// A scene starts on Monday 2027-03-01, so two of this mine's weeks are due.
pub fn mine_of(operator_id: Str, name: Str) -> MineDetails {
  MineDetails {
    name,
    district: "North Range",
    operator_id,
    first_day: date("2027-02-15"),
    last_day: none,
  }
}

pub data Cast {
  ines: TestClient,  // an inspector
  olga: TestClient,  // of Orecorp, which runs Kestrel and Osprey
  hal: TestClient,   // of Haulco, a contractor
  dan: TestClient,   // of Deep Drill, another
  orecorp: Text,
  haulco: Text,
  deep_drill: Text,
  kestrel: Text,
  osprey: Text,
}

pub fn set_up() -> Cast {
  (ines, _) = invited("ines", :inspector)
  orecorp = ines.send(Server.companies.add("Orecorp", :operator))
  haulco = ines.send(Server.companies.add("Haulco", :contractor))
  deep_drill = ines.send(Server.companies.add("Deep Drill", :contractor))
  Cast {
    kestrel: ines.send(Server.mines.add(mine_of(orecorp, "Kestrel"))),
    osprey: ines.send(Server.mines.add(mine_of(orecorp, "Osprey"))),
    olga: invited("olga", :reporter, orecorp).0,
    hal: invited("hal", :reporter, haulco).0,
    dan: invited("dan", :reporter, deep_drill).0,
    ines,
    orecorp,
    haulco,
    deep_drill,
  }
}

// It's Thursday 4 March 2027, so `this_week` has days that haven't begun.
pub fn on_thursday() -> Cast {
  move_clock(72h)
  set_up()
}

// It's Wednesday 6 January 2027. Both mines were idle all through the week of `new_year`, and both
// contractors have a first day in 2025.
pub fn in_january() -> Cast {
  move_clock(24h * -54)
  c = cast.set_up()
  for mine_id in [c.kestrel, c.osprey] {
    set_mine_dates(c, mine_id)
    report(c.olga, mine_id, "IIIIIII", week: new_year)
  }

  set_contractor_dates(c, c.haulco)
  set_contractor_dates(c, c.deep_drill)
  c
}

pub data Others { ivan: TestClient, gold: Text, heron: Text }

// It's Wednesday 6 January 2027, and nothing has been reported. Omar is Olga's colleague, Gus
// reports for Gold, which runs Heron, and Ivan is a second inspector.
pub fn late_mines() -> (Cast, Others) {
  move_clock(24h * -54)
  c = cast.set_up()
  for mine_id in [c.kestrel, c.osprey] { set_mine_dates(c, mine_id) }
  gold = c.ines.send(Server.companies.add("Gold", :operator))
  _ = (invited("omar", :reporter, c.orecorp), invited("gus", :reporter, gold))
  (c, Others { ivan: invited("ivan", :inspector).0, heron: add_mine(c, gold, "Heron"), gold })
}

// Kestrel's last week has 3 contradictions, 1 day reviewed and 1 reopened. Osprey is silent on 2
// days of the week before and on 1 of this week, and has amended a contradiction away in between.
pub fn busy_weeks() -> Cast {
  c = cast.set_up()
  report(c.olga, c.kestrel, "IIIMMWW")
  report(c.hal, c.kestrel, "hhhhh..")
  report(c.dan, c.kestrel, "d....dd")
  report(c.olga, c.kestrel, "IIIMMWI")
  review(c.ines, c.kestrel, [:monday, :sunday], :needs_visit, remarks: "Drill rig seen")
  report(c.dan, c.kestrel, "d....d.")
  report(c.olga, c.kestrel, "IIIMWWI")

  report(c.dan, c.osprey, "dd.....", week: week_before)
  report(c.hal, c.osprey, "r......", week: this_week)
  report(c.olga, c.osprey, "IIIIIII")
  report(c.hal, c.osprey, "..h....")
  report(c.olga, c.osprey, "IIWIIII")
  c
}
