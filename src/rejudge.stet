// The library's entry point: `revise` turns the judges' records into revised results.
import json { Json }
import ./contest { Contest }
import ./history { Entrant }
import ./ranking { Score }
import ./remedy { Remedy }
import ./rulings { Case }

pub data Standing {
  team: Text,
  rank: Int,
  score: Score,
  original_rank: Int,
  original_score: Score,
  remedies: List<Remedy>,  // one for each problem that the team tried
}

pub data Revision {
  standings: List<Standing>,  // best first, and tied teams in the contest's order
  cases: List<Case>,
}

pub Revision is Json { writes_null = true }

// Fails with a `contest.Invalid` if the records contradict themselves.
pub fn revise(contest: Contest) -> Revision {
  entrants = history.entrants(contest)
  precedents = rulings.precedents(entrants, contest)
  remedies = entrants.map(entrant => {
    entrant.histories.map(each => remedy.remedy_for(each, contest, precedents))
  })

  var standings = standings_of(entrants, remedies)
  standings.sort_by(standing => standing.rank)
  Revision { standings, cases: rulings.open_cases(entrants, remedies) }
}

// `remedies` and the result are in the order of `entrants`.
fn standings_of(entrants: [Entrant], remedies: [List<Remedy>]) -> List<Standing> {
  scores = remedies.map(own => ranking.score_of(own.filter_map(each => each.solve)))
  originals = remedies.map(own => ranking.score_of(own.filter_map(each => each.original_solve)))
  ranks = ranking.ranks(scores, scores)
  original_ranks = ranking.ranks(originals, originals)

  List.filled_by(entrants.size, at => Standing {
    team: entrants[at].name,
    rank: ranks[at],
    score: scores[at],
    original_rank: original_ranks[at],
    original_score: originals[at],
    remedies: remedies[at],
  })
}
