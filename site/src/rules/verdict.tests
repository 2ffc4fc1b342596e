import ./damage { hardest_hit }
import ./samples { closed_until, drill_of, harmless_drill }
import ./staging { rank_sites }

fn unplanned() -> Repairs { panic("the repairs aren't needed") }

// The first-ranked site's outlook, if Lomi is damaged and its ferries reopen at this hour.
fn outlook_for_lomi(reopens: Int) -> Outlook {
  survey = closed_until([
    (:district(:lomi), 10),
    (:ferry(:hinala_lomi), reopens),
    (:ferry(:lomi_pandi), reopens),
  ])

  targets = hardest_hit(survey)
  outlook_from(rank_sites(targets, survey)[0], targets, survey, unplanned)
}

test "one damaged line is reached after a wait for its ferry" {
  expect outlook_for_lomi(14) == :direct(1, 1, 18)
}

test "a line whose ferries never reopen is out of reach, without planning the repairs" {
  expect outlook_for_lomi(96) == :out_of_reach
}

test "the repairs aren't planned for a site that reaches a line, or if none is damaged" {
  (drill, expected) =
    each((drill_of(:crossing), Outlook.direct(3, 3, 69)), (harmless_drill(), Outlook.no_damage))
  expect Verdict(Plan(drill), drill.limits, unplanned).outlook == expected
}
