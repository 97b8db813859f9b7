// Makes every check that can refuse a contest's records, in the order that picks the reason.
import ./contest { Contest, Invalid }
import ./history { Entrant }
import ./institutions { Roster }
import ./remedy { Precedents }
import ./rulings
import ./spelling

// What the checks worked out on their way. Nothing that's done with these can be refused.
pub data Accepted { entrants: List<Entrant>, roster: Roster, precedents: Precedents }

pub fn check(contest: Contest) -> Accepted fails Invalid {
  claim succeeds == is_acceptable(contest)
  claim if succeeds {
    history.are_entrants(result.entrants, contest)
      and institutions.is_roster(result.roster, contest)
      and rulings.are_precedents(result.precedents, contest.rulings, contest)
  }

  // The judges only see the first fault that's found, so moving one of these calls changes the
  // reason that they're given. Spellings come before limits so that a limit on "North " is refused
  // as a second spelling of "North", and not as an institution with no team.
  entrants = history.entrants(contest)
  spelling.check_names(contest)
  roster = institutions.roster(contest)
  precedents = rulings.precedents(entrants, contest)
  Accepted { entrants, roster, precedents }
}

// The records don't contradict themselves.
pub spec fn is_acceptable(contest: Contest) -> Bool {
  history.is_sound_log(contest)
    and spelling.has_one_spelling_per_name(contest)
    and institutions.has_sound_institutions(contest)
    and rulings.fit_their_cases(contest.rulings, contest)
}
