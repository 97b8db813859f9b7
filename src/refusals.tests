import json
import server/scenarios
import ./contest { Ruling }
import ./helpers { at_second, contest_of, limit_on }
import ./rejudge/main { expect_refusal, with_tool }

test "a fault in the log is given first, then a spelling, a limit and a ruling" with scenarios {
  with_tool(() => {
    var records = contest_of(
      ["Ants", "Bees"],
      [("Ants", "A", at_second(600, :correct)), ("Bees", "A", at_second(4800, :correct))],
    )
    records.submissions[1].id = 1
    records.teams[0].institution = "North"
    records.teams[1].institution = "North "
    records.institution_limits = [limit_on("West", 1)]
    records.rulings = [Ruling { team: "Bees", problem: "A", decision: :uphold }]
    expect_refusal(json.encode(records), ["two submissions have the id 1"])

    records.submissions[1].id = 2
    expect_refusal(json.encode(records), [`the institutions "North" and "North " differ only in`])

    records.teams[1].institution = "North"
    expect_refusal(json.encode(records), [`the institution "West" has a limit but no team`])

    records.institution_limits = []
    expect_refusal(json.encode(records), [
      `the ruling for "Bees" on "A" isn't on a case that was referred`,
    ])
  })
}
