import ./door { Frame, Position }
import ./fitting { Move }
import ./rim { Spot, Stretch, spot_count }

fn binding_at(spots: [Spot]) -> Fitting {
  var outline: [Position; spot_count] = [0; spot_count]
  for spot in spots { outline[spot] = -20 }
  Fitting(Frame { outline }, 1, 1)
}

test "the verdict names each edge that binds" {
  expect verdict(binding_at([43])) == "It won't shut. It binds on the hinge side."
  expect verdict(binding_at([6, 7, 28]))
    == "It won't shut. It binds on the top, latch side and bottom."
  expect verdict(binding_at([0, 21, 22, 29])) == "It won't shut. It binds on all four edges."
  expect verdict(binding_at([])) == "It shuts, and it's sealed all the way around."
}

test "the tips follow a job from start to finish" {
  shaving = Move.plane(Stretch { first: 3, last: 3 })
  steps: List<(Move, Tip)> = [
    (:take_down, :unmarked), (shaving, :unmarked), (:hang, :chalk_again), (:chalk, :take_down),
    (:take_down, :plane), (shaving, :try_it), (shaving, :try_it), (:hang, :felt),
    (:lay_felt(30), :out_of_felt), (:shim(:upper, 1), :out_of_chalk), (:take_down, :plane_blind),
  ]
  var work = binding_at([3])
  expect tip(work) == :shim
  expect work.after(:shim(:upper, 1)).map(tip) == :chalk
    and work.after(:chalk).map(tip) == :take_down
  for (move, next) in steps {
    expect work.make(move)
    expect tip(work) == next
  }
}
