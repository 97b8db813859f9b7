// Decides who has a place in the next round, and how many extra places that takes.
part spec/places, proofs/places/counting_rivals
part proofs/places/comparing_outcomes, proofs/places/how_many_qualify

import ./contest { Contest, Team }
import ./institutions { Institution, Roster, is_roster, limit_of, members, names_of }
import ./ranking { Merit, Score, is_ahead, solved_in }

// A `protected` team no longer qualifies, but keeps its confirmed invitation. An `entitled` one
// qualifies on the corrected verdicts alone, and was only overtaken through other teams' remedies.
pub type Place = qualified | protected | entitled | no_place

// The places that are needed beyond the contest's own.
pub data ExtraPlaces {
  for_ties: Int,
  for_invitations: Int,
  for_remedies: Int,
  at_most: Int,  // the total if every provisional team had a place too, which no rulings can exceed
}

// An institution that has more teams with a place than its limit.
pub data Waiver { institution: Text, limit: Size, places: Int }

pub fn ExtraPlaces.total(self) -> Int { @for_ties + @for_invitations + @for_remedies }

// A team's place, and the marks on it.
pub data Award { place: Place, is_passed_over: Bool, is_provisional: Bool }

// What a score earns. A team that's `over_limit` is kept out only by its institution's limit.
pub type Outcome = qualifies | over_limit | falls_short

// Each list has a score for each team: as things stand, with its open cases upheld, and on the
// corrected verdicts alone.
pub fn awards(
  now: [Score],
  best: [Score],
  corrected: [Score],
  roster: Roster,
  contest: Contest,
) -> List<Award> {
  proved require is_roster(roster, contest), now.size == contest.teams.size
  proved require best.size == now.size, corrected.size == now.size

  outcomes_now = outcomes(now, now, roster, contest)
  corrected_outcomes = outcomes(corrected, corrected, roster, contest)
  marks = provisional(now, best, roster, contest)
  List.filled_by(now.size, at => {
    place = place_for(
      outcomes_now[at] is :qualifies,
      contest.teams[at].has_confirmed_invitation,
      corrected_outcomes[at] is :qualifies,
    )
    is_passed_over = place is :no_place and outcomes_now[at] is :over_limit
    Award { place, is_passed_over, is_provisional: marks[at] }
  })
}

table place_for(is_qualified: Bool, is_invited: Bool, qualifies_if_corrected: Bool) -> Place {
  true  | _     | _     => :qualified
  false | true  | _     => :protected
  false | false | true  => :entitled
  false | false | false => :no_place
}

// Says for each team whether the open cases might change whether it qualifies. `now` counts
// them all as revoked, and `best` as upheld. It compares the team's best and worst outcomes
// without knowing which teams share a case, so it can flag a team that is safe.
fn provisional(now: [Score], best: [Score], roster: Roster, contest: Contest) -> List<Bool> {
  proved require is_roster(roster, contest)
  proved require now.size == contest.teams.size, best.size == now.size
  claim result.size == now.size
  claim every at, is_marked in result {
    is_marked == is_provisional(at, merits(now), merits(best), contest)
  }

  at_best = outcomes(best, now, roster, contest)
  at_worst = outcomes(now, best, roster, contest)
  List.filled_by(now.size, at => at_best[at] is :qualifies and at_worst[at] is not :qualifies)
}

// Gives each team's outcome with its entry in `scores`, if the other teams have theirs in `field`.
// The two lists only differ for `provisional`, which sets a team's best score against its rivals'
// present ones, and then its present score against their best.
//
// Only the scores count here, so a protected or entitled team can't push another one out, or use up
// a limit.
fn outcomes(scores: [Score], field: [Score], roster: Roster, contest: Contest) -> List<Outcome> {
  proved require is_roster(roster, contest)
  proved require scores.size == contest.teams.size, field.size == scores.size
  claim result.size == scores.size
  claim every at, score in scores {
    result[at] == outcome_for(at, score.merit(), merits(field), contest)
  }

  sides = roster.institutions.map(each => side_of(each, field))
  counted = ranking.best_first(within_limits(sides, roster.institutions))
  List.filled_by(scores.size, at => {
    score = scores[at]
    home = roster.homes[at]
    proof sides_count_rivals(at, score, field, sides, roster, contest)

    // The counts below are of the whole field, which has an entry for this team too. If that's its
    // best score and `score` is its present one, it may be counted as a rival, and has to come off.
    own_entry = Int(field[at].beats(score))
    is_full = roster.institutions[home].limit is some(limit)
      and ranking.count_ahead(sides[home], score) - own_entry >= limit

    // A full institution counts for just its limit, with that entry or without it, so there's then
    // nothing to take off. Otherwise all of its entries that are ahead were counted, that one too.
    ahead = ranking.count_ahead(counted, score) - (if is_full { 0 } else { own_entry })
    if score.solved < contest.policy.min_solved or ahead >= contest.places { return :falls_short }
    if is_full { :over_limit } else { :qualifies }
  })
}

// The institution's scores. If it has a limit, they're best first.
fn side_of(institution: Institution, field: [Score]) -> List<Score> {
  proved require every at in institution.teams { 0 <= at < field.size }
  claim is_side(result, institution, field)

  side = institution.teams.map(at => field[at])
  if institution.limit is none { side } else { ranking.best_first(side) }
}

// The scores that count against other teams.
fn within_limits(sides: [List<Score>], institutions: [Institution]) -> List<Score> {
  proved require sides.size == institutions.size
  proved require every at, side in sides {
    institutions[at].limit is none or ranking.is_in_order(side)
  }

  claim every score: Score {
    result.count(rival => is_ahead(rival, score))
      == counted_in(sides, institutions, sides.size, score)
  }

  var counted = List<Score>()
  for at, side in sides {
    invariant every score: Score {
      counted.count(rival => is_ahead(rival, score)) == counted_in(sides, institutions, at, score)
    }

    prove every score: Score {
      side.first_items(institutions[at].limit else side.size).count(rival => is_ahead(rival, score))
        == capped(side.count(rival => is_ahead(rival, score)), institutions[at].limit)
    } by {
      if institutions[at].limit is some(limit) { the_best_count_first(side, limit, score) }
    }

    counted.extend(side.first_items(institutions[at].limit else side.size))
  }

  counted
}

// The places that nobody qualified for go to protected teams, and then to entitled ones.
// `provisional_without_place` is the number of provisional teams that have no place.
pub fn extra_places(
  awarded: [Place],
  provisional_without_place: Size,
  available: Size,
) -> ExtraPlaces {
  claim result.for_ties == max(awarded.count(place => place is :qualified) - available, 0)
  claim 0 <= result.for_invitations <= awarded.count(place => place is :protected)
  claim result.for_ties + result.for_invitations + result.for_remedies
    == max(awarded.count(place => place is not :no_place) - available, 0)
  claim result.for_ties + result.for_invitations == max(
    awarded.count(place => place is :qualified)
      + awarded.count(place => place is :protected)
      - available,
    0,
  )
  claim 0 <= result.for_remedies <= awarded.count(place => place is :entitled)
  claim result.at_most == max(
    awarded.count(place => place is not :no_place) + provisional_without_place - available,
    0,
  )

  qualified = awarded.count(place => place is :qualified)
  protected = awarded.count(place => place is :protected)
  entitled = awarded.count(place => place is :entitled)
  unfilled = max(available - qualified, 0)
  ExtraPlaces {
    for_ties: max(qualified - available, 0),
    for_invitations: max(protected - unfilled, 0),
    for_remedies: max(entitled - max(unfilled - protected, 0), 0),
    at_most: max(qualified + protected + entitled + provisional_without_place - available, 0),
  }
}

// `awarded` is in the order of the contest's teams.
pub fn waivers(awarded: [Place], roster: Roster, contest: ProofOnly<Contest>) -> List<Waiver> {
  proved require is_roster(roster, contest), awarded.size == contest.teams.size
  claim are_waivers(result, awarded, contest)

  var found = List<Waiver>()
  for done, each in roster.institutions {
    invariant lists_waivers(found, names_of(contest.teams)[..done], awarded, contest)

    name = each.name else continue
    limit = each.limit else continue
    places = each.teams.count(at => awarded[at] is not :no_place)
    if places > limit { found.push(Waiver { institution: name, limit, places }) }
  }

  found
}
