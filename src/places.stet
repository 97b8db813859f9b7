// Decides who goes through to the next round, and how many extra places that takes.
import ./contest { Contest }
import ./ranking { Score }

// A `protected` team no longer qualifies, but keeps its confirmed invitation. An `entitled` one
// qualifies on the corrected verdicts alone, and was only overtaken through other teams' remedies.
pub type Place = qualified | protected | entitled | no_place

// The places that are needed beyond the contest's own.
pub data ExtraPlaces {
  for_ties: Int,
  for_invitations: Int,
  for_remedies: Int,
  at_most: Int,  // the total if every provisional team had a place too, which no rulings can exceed
}

pub fn ExtraPlaces.total(self) -> Int { @for_ties + @for_invitations + @for_remedies }

// Only the scores count here, so a protected or entitled team can't push another one out.
pub fn qualifies(rank: Int, score: Score, contest: Contest) -> Bool {
  rank <= contest.places and score.solved >= contest.policy.min_solved
}

pub table place_for(is_qualified: Bool, is_invited: Bool, qualifies_if_corrected: Bool) -> Place {
  true  | _     | _     => :qualified
  false | true  | _     => :protected
  false | false | true  => :entitled
  false | false | false => :no_place
}

// A protected team takes a place that nobody qualified for, if there is one. There's never one for
// an entitled team, since the teams that overtook it have filled them all. `hopefuls` is the number
// of provisional teams that have no place.
pub fn extra_places(awarded: [Place], hopefuls: Size, available: Size) -> ExtraPlaces {
  proved require not awarded.has(:entitled)
    or awarded.count(place => place is :qualified) >= available
  claim result.for_ties == max(awarded.count(place => place is :qualified) - available, 0)
  claim 0 <= result.for_invitations <= awarded.count(place => place is :protected)
  claim result.for_ties + result.for_invitations + result.for_remedies
    == max(awarded.count(place => place is not :no_place) - available, 0)
  claim result.for_remedies == awarded.count(place => place is :entitled)
  claim result.at_most
    == max(awarded.count(place => place is not :no_place) + hopefuls - available, 0)

  qualified = awarded.count(place => place is :qualified)
  protected = awarded.count(place => place is :protected)
  entitled = awarded.count(place => place is :entitled)
  unfilled = max(available - qualified, 0)
  ExtraPlaces {
    for_ties: max(qualified - available, 0),
    for_invitations: max(protected - unfilled, 0),
    for_remedies: entitled,
    at_most: max(qualified + protected + entitled + hopefuls - available, 0),
  }
}

// Says for each team whether the open cases might change whether it qualifies. `scores` counts
// them all as revoked, and `hopes` as upheld. It compares the team's best and worst outcomes
// without knowing which teams share a case, so it can flag a team that is safe.
pub fn provisional(scores: [Score], hopes: [Score], contest: Contest) -> List<Bool> {
  proved require hopes.size == scores.size

  best_ranks = ranking.ranks(hopes, scores)
  ranks_among_hopes = ranking.ranks(scores, hopes)
  List.filled_by(scores.size, at => {
    // A team can't be beaten by its own better outcome.
    worst_rank = ranks_among_hopes[at] - Int(hopes[at].beats(scores[at]))
    qualifies(best_ranks[at], hopes[at], contest) != qualifies(worst_rank, scores[at], contest)
  })
}
