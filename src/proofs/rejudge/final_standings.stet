// Why sorting the rows gives the standings, and why the counts of their places add up.
part of rejudge

proof fn sorted_rows_are_standings(sorted: [Standing], rows: [Standing], contest: Contest) {
  require history.is_sound_log(contest), are_rows_of(rows, contest), is_permutation(sorted, rows)
  require keeps_ties(sorted, rows, (a, b) => a.rank < b.rank)
  require sorted.sorted((a, b) => a.rank < b.rank)
  claim are_standings_of(sorted, contest) and in_team_order(sorted, contest) == rows

  prove rows.map(row => row.team) == contest.teams.map(team => team.name)

  permutation_map(sorted, rows, row => row.team)
  sorting_keeps_ties(sorted, rows, contest.teams)
  team_order_undoes_sorting(sorted, rows, contest)
}

proof fn sorting_keeps_ties(sorted: [Standing], rows: [Standing], teams: [Team]) {
  require keeps_ties(sorted, rows, (a, b) => a.rank < b.rank)
  require sorted.sorted((a, b) => a.rank < b.rank)
  require rows.size == teams.size, every at, row in rows { row.team == teams[at].name }
  claim is_best_first(sorted, teams)
}

proof fn places_add_up(standings: [Standing]) {
  spec seated = standings.count(row => row.place is not :no_place)
  claim seated
    == standings.count(row => row.place is :qualified)
      + standings.count(row => row.place is :protected)
      + standings.count(row => row.place is :entitled)
  claim standings.count(row => row.place is not :no_place or row.is_provisional)
    == seated + standings.count(row => row.is_provisional and row.place is :no_place)

  spec awarded = standings.map(row => row.place)
  claim awarded.count(place => place is :qualified)
    == standings.count(row => row.place is :qualified)
  claim awarded.count(place => place is :protected)
    == standings.count(row => row.place is :protected)
  claim awarded.count(place => place is :entitled) == standings.count(row => row.place is :entitled)
}
