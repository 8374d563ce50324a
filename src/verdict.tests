import ./boat { photo_tick }
import ./deal { Level, deal }

test "only the culprit, at the place where it sped, solves the case" {
  mystery = deal(each(1..=5), each(Level.all))
  (culprit, lake) = (mystery.culprit(), mystery.lake)
  track = mystery.culprit_boat().track
  fix = track[mystery.wave().made]
  aside = fix.heading.perpendicular()
  for suspect in 0..lake.boats.size {
    expect judge(mystery, suspect, fix.at) == if suspect == culprit { :solved } else { :wrong_boat }
  }

  expect judge(mystery, culprit, fix.at + aside * 9.0) is :solved
  expect judge(mystery, culprit, fix.at + aside * 11.0) is :wrong_place

  // The easy guesses: the home, where the boat is now, and where it was before and after its burst.
  for guess in [
    lake.home,
    track[photo_tick].at,
    track[mystery.wave().made - 30].at,
    track[mystery.wave().made + 30].at,
  ] {
    expect judge(mystery, culprit, guess) is :wrong_place
    expect judge(mystery, (culprit + 1) % lake.boats.size, guess) is :wrong_both
  }
}

test "catching another boat where it really sped doesn't solve the case" {
  mystery = deal(1, each(Level.all))
  for suspect, boat in mystery.lake.boats {
    if suspect == mystery.culprit() or not boat.has_sped() { continue }

    fastest = boat.track.max_by(fix => fix.speed) else panic("a track isn't empty")
    expect judge(mystery, suspect, fastest.at) is :wrong_both
    expect judge(mystery, mystery.culprit(), fastest.at) is :wrong_place
  }
}
