import ./samples { sample_for }

test "the scene of the longer day sleeps takes in the first two of them" (roster: Roster) {
  scene = for_idea(:longer_days, roster)
  longer =
    Idea.longer_days.applied_to(sample_for(roster)).sleeps.filter(sleep => sleep.length() == 450)
  expect longer.count(sleep => scene.covers(sleep)) == min(2, roster.nights - 1)
}
