// What the judges supply.
import json { Json }

// A length of time, or a time since the contest began.
pub type Seconds = Int where 0 <= it <= 0xffff_ffff

// `rejected` is any failure that costs a penalty, such as a wrong answer or a time limit.
pub type Verdict = accepted | rejected | compile_error

pub data Team { name: Text, has_confirmed_invitation: Bool = false, institution: Text? = none }

pub data InstitutionLimit { institution: Text, places: Size }

pub data Submission {
  id: Int,  // Of two submissions in the same second, the one with the lower id came first.
  team: Text,
  problem: Text,
  submitted_at: Seconds,
  original: Verdict,
  corrected: Verdict,
  announced_at: Seconds,                     // when the team saw the original verdict
  correction_announced_at: Seconds? = none,  // none if it wasn't told during the contest
}

// `uphold` lets a false acceptance count as a solve, `revoke` treats it as the corrected verdict
// says, and `refer` asks the judges for a ruling.
pub type Action = uphold | revoke | refer

pub data Policy {
  penalty_minutes: u16 = 20,  // for each rejection before a problem is solved

  // A correction that leaves at least this long to go gives a team a fair chance to try again.
  // With none, no notice is enough.
  fair_notice: Seconds? = none,

  // What to do about a false acceptance that misled a team, with no fair notice of the correction.
  if_stopped_work: Action = :refer,
  if_kept_working: Action = :refer,

  // Whether the time that a false acceptance kept a team idle comes off its later solve.
  refunds_idle_time: Bool = false,

  // How much later an upheld acceptance counts, since its team still had a bug to find.
  fix_minutes: u16 = 0,

  min_solved: Size = 1,  // to qualify, however many places there are
}

pub type Decision = uphold | revoke

// The judges' answer to a case that was referred to them.
pub data Ruling {
  team: Text,
  problem: Text,

  // When the acceptance that the case names was submitted. It may be none if the team has only that
  // false acceptance on the problem, up to its first truly correct submission.
  submitted_at: Seconds? = none,

  decision: Decision,
}

pub data Contest {
  duration: Seconds,
  places: Size,  // how many teams qualify for the next round
  problems: List<Text>,
  teams: List<Team>,
  submissions: List<Submission>,
  policy: Policy,
  rulings: List<Ruling> = [],

  // How many teams may qualify from each institution, unless `institution_limits` says otherwise.
  places_per_institution: Size? = none,
  institution_limits: List<InstitutionLimit> = [],
}

pub Contest is Json

// Why a contest's records were refused, as `refusals.check` found. An `id` is a submission's, and
// `case_time` is when the acceptance that a ruling's case names was submitted.
pub type Invalid =
  | duplicate_team(team: Text)
  | duplicate_problem(problem: Text)
  | duplicate_submission(id: Int)
  | unknown_team(id: Int, team: Text)
  | unknown_problem(id: Int, problem: Text)
  | submitted_after_end(id: Int)
  | announced_before_submitted(id: Int)
  | corrected_before_announced(id: Int)
  | no_such_case(team: Text, problem: Text)
  | conflicting_ruling(team: Text, problem: Text)
  | ruling_has_wrong_time(team: Text, problem: Text, case_time: Seconds)
  | ruling_needs_time(team: Text, problem: Text, case_time: Seconds)
  | empty_institution(team: Text)
  | unknown_institution(institution: Text)
  | duplicate_limit(institution: Text)
  | team_spelled_twice(first: Text, second: Text)
  | problem_spelled_twice(first: Text, second: Text)
  | institution_spelled_twice(first: Text, second: Text)

pub Invalid is Shown {
  fn text(self) -> Text {
    match self {
      :duplicate_team(team) => "the team {json.quote(team)} is listed twice"
      :duplicate_problem(problem) => "the problem {json.quote(problem)} is listed twice"
      :duplicate_submission(id) => "two submissions have the id {id}"
      :unknown_team(id, team) => "submission {id} is from the unknown team {json.quote(team)}"
      :unknown_problem(id, problem) =>
        "submission {id} is for the unknown problem {json.quote(problem)}"
      :submitted_after_end(id) => "submission {id} was made after the contest ended"
      :announced_before_submitted(id) =>
        "submission {id} has its verdict announced before it was made"
      :corrected_before_announced(id) =>
        "submission {id} has its correction announced before its verdict"
      :no_such_case(team, problem) =>
        "{ruling_name(team, problem)} isn't on a case that was referred"
      :conflicting_ruling(team, problem) =>
        "{ruling_name(team, problem)} contradicts another on the same history"
      :ruling_has_wrong_time(team, problem, case_time) => "{ruling_name(team, problem)} gives another time than its case, which is about the acceptance submitted at {case_time}"
      :ruling_needs_time(team, problem, case_time) => "{ruling_name(team, problem)} needs submitted_at, since there are several false acceptances: its case is about the one submitted at {case_time}"
      :empty_institution(team) => "the team {json.quote(team)} has an empty institution name"
      :unknown_institution(institution) =>
        "the institution {json.quote(institution)} has a limit but no team"
      :duplicate_limit(institution) => "the institution {json.quote(institution)} has two limits"
      :team_spelled_twice(first, second) => "the teams {two_spellings(first, second)}"
      :problem_spelled_twice(first, second) => "the problems {two_spellings(first, second)}"
      :institution_spelled_twice(first, second) => "the institutions {two_spellings(first, second)}"
    }
  }
}

fn ruling_name(team: Str, problem: Str) -> Text {
  "the ruling for {json.quote(team)} on {json.quote(problem)}"
}

fn two_spellings(first: Str, second: Str) -> Text {
  "{json.quote(first)} and {json.quote(second)} differ only in white space at their ends or in how their letters are encoded"
}
