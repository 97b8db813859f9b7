// Lemmas about the ranking on the corrected verdicts alone.
part of rejudge

proof fn corrected_merits_agree(a: Str, of_a: Contest, b: Str, of_b: Contest) {
  require history.is_sound_log(of_a), history.is_sound_log(of_b), have_same_rules(of_a, of_b)
  require every problem in of_a.problems {
    counted_attempts(of_a, a, problem) == counted_attempts(of_b, b, problem)
  }

  claim corrected_merit(a, of_a) == corrected_merit(b, of_b)

  history.same_problems_tried(of_a, a, of_b, b)
  tried = history.problems_tried(of_a, a)
  prove tried.map(each => counted_attempts(of_a, a, each))
    == tried.map(each => counted_attempts(of_b, b, each))
}

spec fn have_same_histories(a: Contest, b: Contest) -> Bool {
  a.teams == b.teams and every team in a.teams {
    every problem in a.problems {
      counted_attempts(a, team.name, problem) == counted_attempts(b, team.name, problem)
    }
  }
}

proof fn corrected_rankings_agree(a: Contest, b: Contest) {
  require history.is_sound_log(a), history.is_sound_log(b)
  require have_same_rules(a, b), have_same_histories(a, b), places.have_same_places(a, b)
  claim every team in a.teams {
    ahead_when_corrected(team.name, a) == ahead_when_corrected(team.name, b)
  }

  claim every at in 0..a.teams.size {
    qualifies_when_corrected(at, a) == qualifies_when_corrected(at, b)
  }

  prove every team in a.teams {
    corrected_merit(team.name, a) == corrected_merit(team.name, b)
  } by {
    corrected_merits_agree(team.name, a, team.name, b)
  }

  field = corrected_merits(a)
  prove field == corrected_merits(b)
}
