import server/scenarios { anonymous }
import ./main { play }
import ./scenes/cast
import ./scenes/steps { report, review }

test "inspectors, and nobody else, can download each listed day" with scenarios {
  play(() => {
    c = cast.set_up()
    report(c.olga, c.kestrel, "WI.....")
    report(c.hal, c.kestrel, "hhh....")
    report(c.dan, c.kestrel, ".d.....")
    review(c.ines, c.kestrel, [:tuesday], :explained)
    review(c.ines, c.kestrel, [:tuesday], :needs_visit, remarks: "On second thoughts")

    expect c.ines.get("/findings.csv").body.lines() == [
      "Date,Mine,District,Operator,The mine says,Contractors say,Finding,Stage,Latest review,Inspector,Note,Earlier finding",
      "2027-02-23,Kestrel,North Range,Orecorp,Idle,Deep Drill: Drilling / Haulco: Hauling,Work at an idle mine,reviewed,Visit needed,ines,On second thoughts,",
      "2027-02-24,Kestrel,North Range,Orecorp,Nothing reported,Haulco: Hauling,Work at a silent mine,open,,,,",
    ]
    expect c.olga.get("/findings.csv").status() == 403
    expect anonymous().get("/findings.csv").status() == 401
  })
}
