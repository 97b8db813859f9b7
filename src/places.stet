// Decides who goes through to the next round, and how many extra places that takes.
import ./contest { Contest }
import ./institutions { Institution, Roster }
import ./ranking { Score }

// A `protected` team no longer qualifies, but keeps its confirmed invitation. An `entitled` one
// qualifies on the corrected verdicts alone, and was only overtaken through other teams' remedies.
pub type Place = qualified | protected | entitled | no_place

// The places that are needed beyond the contest's own.
pub data ExtraPlaces {
  for_ties: Int,
  for_invitations: Int,
  for_remedies: Int,
  at_most: Int,  // the total if every provisional team had a place too, which no rulings can exceed
}

// An institution that has more teams with a place than its limit.
pub data Waiver { institution: Text, limit: Size, places: Int }

pub fn ExtraPlaces.total(self) -> Int { @for_ties + @for_invitations + @for_remedies }

// What a score earns. A team that's `over_limit` is kept out only by its institution's limit.
pub type Outcome = qualifies | over_limit | falls_short

// Gives each team's outcome with its entry in `scores`, if the other teams have theirs in `field`.
// Only the scores count here, so a protected or entitled team can't push another one out, or use up
// a limit.
pub fn outcomes(
  scores: [Score],
  field: [Score],
  roster: Roster,
  contest: Contest,
) -> List<Outcome> {
  sides = roster.institutions.map(each => side_of(each, field))
  counted = ranking.best_first(within_limits(sides, roster.institutions))
  List.filled_by(scores.size, at => {
    score = scores[at]
    home = roster.homes[at]

    // A team can't be beaten by its own better outcome. If the others fill its institution's limit,
    // that made no difference to the count.
    itself = Int(field[at].beats(score))
    is_full = roster.institutions[home].limit is some(limit)
      and ranking.count_ahead(sides[home], score) - itself >= limit
    ahead = ranking.count_ahead(counted, score) - (if is_full { 0 } else { itself })
    if score.solved < contest.policy.min_solved or ahead >= contest.places { return :falls_short }
    if is_full { :over_limit } else { :qualifies }
  })
}

// The institution's scores. If it has a limit, they're best first.
fn side_of(institution: Institution, field: [Score]) -> List<Score> {
  side = institution.teams.map(at => field[at])
  if institution.limit is none { side } else { ranking.best_first(side) }
}

// The scores that count against other teams.
fn within_limits(sides: [List<Score>], institutions: [Institution]) -> List<Score> {
  var counted = List<Score>()
  for at, side in sides {
    counted.extend(side.first_items(institutions[at].limit else side.size))
  }

  counted
}

pub table place_for(is_qualified: Bool, is_invited: Bool, qualifies_if_corrected: Bool) -> Place {
  true  | _     | _     => :qualified
  false | true  | _     => :protected
  false | false | true  => :entitled
  false | false | false => :no_place
}

// The places that nobody qualified for go to protected teams, and then to entitled ones. `hopefuls`
// is the number of provisional teams that have no place.
pub fn extra_places(awarded: [Place], hopefuls: Size, available: Size) -> ExtraPlaces {
  claim result.for_ties == max(awarded.count(place => place is :qualified) - available, 0)
  claim 0 <= result.for_invitations <= awarded.count(place => place is :protected)
  claim result.for_ties + result.for_invitations + result.for_remedies
    == max(awarded.count(place => place is not :no_place) - available, 0)
  claim result.for_remedies == awarded.count(place => place is :entitled)
  claim result.at_most
    == max(awarded.count(place => place is not :no_place) + hopefuls - available, 0)

  qualified = awarded.count(place => place is :qualified)
  protected = awarded.count(place => place is :protected)
  entitled = awarded.count(place => place is :entitled)
  unfilled = max(available - qualified, 0)
  ExtraPlaces {
    for_ties: max(qualified - available, 0),
    for_invitations: max(protected - unfilled, 0),
    for_remedies: max(entitled - max(unfilled - protected, 0), 0),
    at_most: max(qualified + protected + entitled + hopefuls - available, 0),
  }
}

// `awarded` is in the order of the contest's teams.
pub fn waivers(awarded: [Place], roster: Roster) -> List<Waiver> {
  roster.institutions.filter_map(each => {
    limit = try each.limit
    places = each.teams.count(at => awarded[at] is not :no_place)
    if places <= limit { return none }
    Waiver { institution: try each.name, limit, places }
  })
}

// Says for each team whether the open cases might change whether it qualifies. `scores` counts
// them all as revoked, and `hopes` as upheld. It compares the team's best and worst outcomes
// without knowing which teams share a case, so it can flag a team that is safe.
pub fn provisional(
  scores: [Score],
  hopes: [Score],
  roster: Roster,
  contest: Contest,
) -> List<Bool> {
  proved require hopes.size == scores.size

  at_best = outcomes(hopes, scores, roster, contest)
  at_worst = outcomes(scores, hopes, roster, contest)
  List.filled_by(scores.size, at => at_best[at] is :qualifies and at_worst[at] is not :qualifies)
}
