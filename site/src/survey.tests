import ./model { Model }

fn par_of(survey: Survey, notes: List<Height>) -> Par? { survey.pars.get(notes) }

test "a chord needs the retie only if swings alone take longer, or never get there" {
  survey = Survey(Rig.of(10, [(0, 13), (0, 11)]))
  expect par_of(survey, [10, 11, 13]) == Par { swings: 0, needs_retie: false }
  expect par_of(survey, [7, 9, 10]) == Par { swings: 1, needs_retie: true }
  expect par_of(survey, [7, 10, 11]) == Par { swings: 1, needs_retie: false }
  expect par_of(survey, [10, 13, 15]) == Par { swings: 1, needs_retie: true }
  expect par_of(survey, [10, 12, 13]) is none
}

fn expect_as_modeled(rig: Rig) {
  (found, modeled) = (Survey(rig).pars, Model.of(rig).pars())
  expect found.size == modeled.size
  for notes, par in found {
    expect modeled.get(notes.map(note => Int(note))) == (par.swings, par.needs_retie)
  }
}

type Low = Int where 1 <= it <= 16
type Kites = List<(u8, Low)> where it.size <= 4

test "a survey has just the model's chords and pars" (lead_height: Low, kites: Kites) {
  var rig = Rig(lead_height)
  for (parent, height) in kites { rig.add(Int(parent) % rig.size(), height) }
  expect_as_modeled(rig)
}

test "a survey of seven kites does too" {
  expect_as_modeled(Rig.of(13, [(0, 17), (1, 20), (2, 24), (0, 10), (4, 6), (0, 15)]))
}
