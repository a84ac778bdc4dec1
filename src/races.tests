// A simulation only has time for a few orders of a whole server's tasks. So these choose the order
// themselves, try every one, and expect the exact answer for each.
import calls { Edit }
import tasks
import server/scenarios { Call, Reply, checkpoint, power_loss, set_disk_fault, start, wait }
import ../share/findings { DayCase }
import ../share/register { MineDetails }
import ./main { play }
import ./mines
import ./people
import ./reminders
import ./reviews
import ./sign_offs
import ./scenes/accounts { id_of, invited, signed_in }
import ./scenes/cast { date, in_january, last_week, late_mines, mine_of, new_year }
import ./scenes/readings { asked_since, stages, standing, whole_week }
import ./scenes/steps { days, filing, linking, report, reviewing, signing }

with scenarios

// Each run of a test gets another order of the numbers below `count`.
fn each_order(count: Size) -> List<Int> {
  var order = List<Int>()
  for number in 0..count { order.insert(each(0..=number), number) }
  order
}

// Sends the calls in `order`, and returns their replies as the calls are listed. The disk is so
// slow that the last call arrives before the first has been saved. The power then fails, so
// whatever is read afterward was really saved. A mail that's just leaving would then go twice, so
// `settle` gives it time.
fn overlap(calls: [Call], order: [Int], settle: Duration? = none) -> List<Reply> {
  set_disk_fault(:slow(1s))
  last_sent_at = checkpoint().at + 50 * calls.size
  replies = tasks.map_index(calls.size, i => {
    wait(50ms * (order.find(i) else panic("the order has every call")))
    reply = calls[i].send()
    expect checkpoint().at > last_sent_at
    reply
  })

  set_disk_fault(:ok)
  if settle is some(time) { wait(time) }
  power_loss()
  start([])
  replies
}

test "two inspectors review a day while two colleagues amend it" {
  set_time_limit(3m)
  order = each_order(4)
  play(() => {
    c = cast.set_up()
    ((ivan, _), (omar, _)) = (invited("ivan", :inspector), invited("omar", :reporter, c.orecorp))
    report(c.olga, c.kestrel, "I......")
    report(c.hal, c.kestrel, "h......")
    racing = [
      c.ines.new_call(reviewing(c.ines, c.kestrel, [:monday], :explained)),
      ivan.new_call(reviewing(ivan, c.kestrel, [:monday], :needs_visit)),
      c.olga.new_call(filing(c.olga, c.kestrel, "M......")),
      omar.new_call(filing(omar, c.kestrel, "W......")),
    ]
    replies = overlap(racing, order)

    // A review only stands if it came first, and an amendment if it came before the other.
    (first, amender) = (order[0], order.first_where(it => it >= 2))
    for i, reply in replies {
      if i == first or i == amender {
        expect reply.status() == 200
      } else {
        expect reply.contains(if i < 2 { "has come in since" } else { "changed_elsewhere" })
      }
    }

    file = c.ines.send(Server.reviews.case_file(c.kestrel, last_week))
    expect file.reviews.size == if first < 2 { 1 } else { 0 }
    expect file.accounts[0].versions.map(it => it.entries)
      == [days("I......"), days(if amender == 2 { "M......" } else { "W......" })]
    expect file.days[0] == DayCase {
      finding: if amender == 2 { :production_in_maintenance } else { none },
      outcome: match first {
        0 => :explained
        1 => :needs_visit
        else => none
      },
      is_reopened: first < 2,
      had_finding_amended: true,
      earlier_finding: :work_while_idle,
    }
  })
}

test "three companies file at once, and each day is compared with all that they said" {
  order = each_order(3)
  play(() => {
    c = cast.set_up()
    racing = [
      c.olga.new_call(filing(c.olga, c.kestrel, "IMMW...")),
      c.hal.new_call(filing(c.hal, c.kestrel, "rrr.h..")),
      c.dan.new_call(filing(c.dan, c.kestrel, ".d.d...")),
    ]
    expect overlap(racing, order).all(reply => reply.status() == 200)
    expect stages(c, c.kestrel) == "IP..S.."
  })
}

test "a reporter and an inspector act while they're being disabled" {
  set_time_limit(3m)
  order = each_order(4)
  play(() => {
    (c, admin) = (cast.set_up(), signed_in("admin"))
    report(c.dan, c.osprey, "d......")
    racing = [
      c.hal.new_call(filing(c.hal, c.kestrel, "h......")),
      admin.new_call(Server.people.set_disabled(id_of(admin, "hal"), true)),
      c.ines.new_call(reviewing(c.ines, c.osprey, [:monday], :explained)),
      admin.new_call(Server.people.set_disabled(id_of(admin, "ines"), true)),
    ]
    statuses = overlap(racing, order).map(reply => reply.status())

    has_filed = order.first_where(it => it < 2) == 0
    has_reviewed = order.first_where(it => it >= 2) == 2
    expect statuses
      == [if has_filed { 200 } else { 401 }, 200, if has_reviewed { 200 } else { 401 }, 200]
    expect admin.send(Server.reviews.case_file(c.kestrel, last_week)).accounts.is_empty()
      != has_filed
    expect admin.send(Server.reviews.case_file(c.osprey, last_week)).reviews.is_empty()
      != has_reviewed
  })
}

test "an operator files a day while an inspector moves the mine's last day before it" {
  set_time_limit(3m)
  order = each_order(3)
  play(() => {
    c = cast.set_up()
    was = mine_of(c.orecorp, "Kestrel")
    sale = Edit.of(was, MineDetails { ..was, last_day: date("2027-02-24") })
    racing = [
      c.olga.new_call(filing(c.olga, c.kestrel, "...W...")),
      c.ines.new_call(Server.mines.update(c.kestrel, sale)),
      c.hal.new_call(filing(c.hal, c.kestrel, "...h...")),
    ]
    statuses = overlap(racing, order).map(reply => reply.status())

    has_filed = order.first_where(it => it < 2) == 0
    expect statuses == [if has_filed { 200 } else { 400 }, 200, 200]
    expect stages(c, c.kestrel) == if has_filed { "......." } else { "...S..." }
  })
}

test "a day has an earlier finding just if the work came in before the mine's amendment" {
  order = each_order(2)
  play(() => {
    c = cast.set_up()
    report(c.olga, c.kestrel, "I......")
    racing = [
      c.hal.new_call(filing(c.hal, c.kestrel, "h......")),
      c.olga.new_call(filing(c.olga, c.kestrel, ".......")),
    ]
    expect overlap(racing, order).all(reply => reply.status() == 200)
    monday = c.ines.send(Server.reviews.case_file(c.kestrel, last_week)).days[0]
    expect monday.earlier_finding == if order[0] == 0 { :work_while_idle } else { none }
  })
}

test "two colleagues sign off a week while a third files for it" {
  set_time_limit(3m)
  order = each_order(3)
  play(() => {
    c = in_january()
    ((hana, _), (hugo, _)) =
      (invited("hana", :reporter, c.haulco), invited("hugo", :reporter, c.haulco))
    racing = [
      c.hal.new_call(signing(c.hal)),
      hana.new_call(signing(hana)),
      hugo.new_call(filing(hugo, c.kestrel, "h......", week: new_year)),
    ]
    replies = overlap(racing, order)

    // A sign-off is only saved if it came first, and the filing then ends it.
    for i, reply in replies[..2] {
      if i == order[0] {
        expect reply.status() == 200
      } else {
        expect reply.contains(
          if order[2] == 2 { "already been signed" } else { "since you looked" }
        )
      }
    }

    shown = c.hal.send(Server.sign_offs.one(new_year))
    expect replies[2].status() == 200 and shown.work.size == 1
    expect shown.status.standing == if order[0] == 2 { :overdue } else { :changed }
    expect shown.sign_offs.map(it => it.work.size) == if order[0] == 2 { [] } else { [0] }
  })
}

test "someone signs off while a filing with no reason arrives, and they're being moved" {
  set_time_limit(3m)
  order = each_order(3)
  play(() => {
    c = in_january()
    (hana, _) = invited("hana", :reporter, c.haulco)
    racing = [
      c.hal.new_call(signing(c.hal)),
      hana.new_call(filing(hana, c.kestrel, "h......", week: new_year, note: "")),
      c.ines.new_call(linking(c.ines, "hal", c.deep_drill)),
    ]
    is_saved = overlap(racing, order).map(reply => reply.status() == 200)

    has_signed = order[0] == 0
    expect is_saved == [has_signed, not has_signed, true]
    expect standing(hana) == if has_signed { :no_work } else { :overdue }
    expect standing(c.dan) == :overdue
  })
}

test "two inspectors remind a mine at once, and only the first is sent" {
  order = each_order(2)
  play(() => {
    (c, more) = late_mines()
    (call, since) = (Server.reminders.send(c.osprey, new_year), checkpoint())
    replies = overlap([c.ines.new_call(call), more.ivan.new_call(call)], order, settle: 10s)
    expect replies[order[0]].status() == 200 and replies[order[1]].contains("already been reminded")

    file = c.ines.send(Server.reviews.case_file(c.osprey, new_year))
    expect file.reminders.map(it => it.inspector) == [if order[0] == 0 { "ines" } else { "ivan" }]
    expect asked_since(since) == ["olga: {whole_week}", "omar: {whole_week}"]
  })
}

test "a reminder leaves out the days of a filing that came just before it" {
  order = each_order(2)
  play(() => {
    (c, _) = late_mines()
    racing = [
      c.ines.new_call(Server.reminders.send(c.osprey, new_year)),
      c.olga.new_call(filing(c.olga, c.osprey, "WWWWW..", week: new_year)),
    ]
    since = checkpoint()
    expect overlap(racing, order, settle: 10s).all(reply => reply.status() == 200)
    asked = if order[0] == 0 { whole_week } else { "2 3" }
    expect asked_since(since) == ["olga: {asked}", "omar: {asked}"]
  })
}
