import ./sketch { at, circle, empty_tank }

test "each loop rings once a lap, and the longer one rings lower" {
  var tank = empty_tank(), left = List<Note>(), right = List<Note>()
  circle(edit tank, :thread, at(18.0, 20.0), 15.0)
  circle(edit tank, :thread, at(48.0, 20.0), 5.0)
  survey = Survey.of(tank)
  for site in survey.loops { expect tank.plant(site.seed) }
  (long, short) = (survey.loops[0].steps(), survey.loops[1].steps())
  for _ in 0..long * short {
    for note in notes_now(survey, tank) {
      if note.pan < 0.0 { left.push(note) } else { right.push(note) }
    }

    tank.step()
  }

  expect left.size == short and right.size == long
  expect left[0].hertz < right[0].hertz
}
