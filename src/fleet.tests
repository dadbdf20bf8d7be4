import ./samples { Sketch, possible_jobs }

test "a truck's share is put in a better order if there is one" {
  built = Sketch { sides: "ca,right,0,0; bc,right,0,0; ab,right,0,0" }.build()
  network = Roads.new(built)
  var disposal = Disposal.new(built, network)
  [only] = divide(network, edit disposal, built.trucks, possible_jobs(built, network))
    else panic("there's one truck")
  expect only.cost == 30
}
