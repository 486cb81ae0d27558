import ./calendar { june }
import ./control { OperatorRecord, ParentRecord }

// Company 10 is a joint venture of 20 and 30, which both belong to 40. On the 15th it sells its
// mine to 20. The window is the 5th to the 25th.
fn facts(cited_on: [Int], steps: [AppealStep] = [], count_by: CountBy = :violation_day) -> Facts {
  Facts {
    window: Window { first_day: june(5), last_day: june(25) },
    count_by,
    control: Control(
      [
        OperatorRecord { id: 1, mine_id: 1, operator_id: 10, since: june(1) },
        OperatorRecord { id: 2, mine_id: 1, operator_id: 20, since: june(15) },
      ],
      [
        ParentRecord { id: 3, company_id: 10, parent_ids: [20, 30], since: june(1) },
        ParentRecord { id: 4, company_id: 20, parent_ids: [40], since: june(1) },
        ParentRecord { id: 5, company_id: 30, parent_ids: [40], since: june(1) },
      ],
    ),
    visits: cited_on.map(day => Visit { id: day, mine_id: 1, day: june(day), hours: 2.5 }),
    findings: cited_on.map(day => Finding {
      id: day,
      mine_id: 1,
      occurred_on: june(day),
      appeal_by: june(day + 2),
    }),
    steps: steps.group_by(step => step.citation_id),
  }
}

test "a citation and its hours count once for each company over the mine" {
  tally = facts(cited_on: [14, 15]).tally()
  expect [10, 20, 30, 40, 50].map(id => tally.standing(id).violations) == [1, 2, 1, 2, 0]
  expect tally.standing(40).hours == 5
}

test "only final citations from inside the window count" {
  appeal = AppealStep { id: 99, citation_id: 6, action: :filed, day: june(7), reason: "" }
  expect facts(cited_on: [4, 5, 6, 25, 26], steps: [appeal]).tally().standing(40)
    == Standing { company_id: 40, violations: 1, under_appeal: 1, hours: 7.5 }
}

test "by the final day, a citation from before the window counts if it became final in it" {
  // An unappealed citation is final three days after it occurs.
  by_final_day = facts(cited_on: [1, 2, 22, 23], count_by: :final_day)
  expect by_final_day.tally().standing(40)
    == Standing { company_id: 40, violations: 2, under_appeal: 0, hours: 5 }
  expect by_final_day.evidence_for(40).1.map(finding => finding.id) == [2, 22, 23]
}

test "by the final day, an old appeal stays with the seller, whether it's open or lost" {
  steps = [
    AppealStep { id: 97, citation_id: 1, action: :filed, day: june(2), reason: "" },
    AppealStep { id: 98, citation_id: 2, action: :filed, day: june(2), reason: "" },
    AppealStep { id: 99, citation_id: 2, action: :upheld, day: june(25), reason: "" },
  ]
  expect facts(cited_on: [1, 2], steps: steps, count_by: :final_day).tally().standing(10)
    == Standing { company_id: 10, violations: 1, under_appeal: 1, hours: 0 }
}

test "the repeat offenders are listed with the most violations first" {
  policy = Policy {
    id: 1,
    since: june(1),
    window_days: 21,
    min_violations: each(1, 2),
    min_per_100_hours: 40,
    appeal_days: 2,
  }

  listed =
    facts(cited_on: [14, 15]).tally().repeat_offenders(policy).map(standing => standing.company_id)
  expect if policy.min_violations == 1 { listed == [20, 40, 10, 30] } else { listed == [20, 40] }
}
