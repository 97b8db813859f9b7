// Why needless retries leave every history, and so every ruling, as it was.
part of rejudge

spec fn needed(contest: Contest, team: Str, problem: Str) -> [Submission] {
  history.submissions_of(contest, team, problem)
    .filter(each => not is_needless(each, contest.submissions))
}

proof fn needed_submissions_count(contest: Contest, team: Str, problem: Str) {
  require history.is_sound_log(contest)
  claim counted_attempts(contest, team, problem)
    == needed(contest, team, problem).map(each => history.as_lived(each, contest.duration))

  own = history.submissions_of(contest, team, problem)
  end = counted_attempts(contest, team, problem).size
  history.are_own_submissions(contest, team, problem)
  prove end == own.size or own[end - 1].corrected is :accepted
  filter_all(own[..end], each => not is_needless(each, contest.submissions))
  filter_none(own[end..], each => not is_needless(each, contest.submissions))
}

proof fn retries_are_not_counted(contest: Contest, busier: Contest, team: Str, problem: Str) {
  require history.is_sound_log(contest),
    history.is_sound_log(busier),
    contest.duration == busier.duration
  require adds_only_retries(contest.submissions, busier.submissions)
  claim counted_attempts(contest, team, problem) == counted_attempts(busier, team, problem)

  history.are_own_submissions(contest, team, problem)
  history.are_own_submissions(busier, team, problem)
  prove every each in busier.submissions {
    is_needless(each, busier.submissions) == is_needless(each, contest.submissions)
  }

  before = needed(contest, team, problem)
  after = needed(busier, team, problem)
  prove every each in before { after.has(each) }
  prove every each in after { before.has(each) }
  same_members_sorted(before, after, (a, b) => comes_before(a, b))
  needed_submissions_count(contest, team, problem)
  needed_submissions_count(busier, team, problem)
}

proof fn retries_change_no_history(contest: Contest, busier: Contest, team: Str, problem: Str) {
  require history.is_sound_log(contest),
    history.is_sound_log(busier),
    contest.duration == busier.duration
  require contest.rulings == busier.rulings,
    adds_only_retries(contest.submissions, busier.submissions)
  claim are_alike(problem, team, contest, team, busier)

  retries_are_not_counted(contest, busier, team, problem)
  prove every ruling in contest.rulings {
    rulings.ruled_on(ruling, contest) == rulings.ruled_on(ruling, busier)
  }
}
