test "the careful player earns three stars on every wall, however uneven the frames are" {
  level = Level.all[each(0..8)]
  frames = Frames { lengths: [16.7, 4.0, 5000.0, 100.0, 33.3, 250.0] }
  score = play_carefully(level, 7, each(false, true), frames).score()
  expect score.stars() == 3 and score.flips == level.sheets
}
