import ./things { sesame }

fn spoiled() -> Traces {
  var traces = Traces.new()
  traces.touch(:hands(:you), sesame)
  traces.tick()
  traces.touch(:hands(:you), :plate)
  traces
}

test "a clean plate is served once it's cooked, however dirty the kitchen is" {
  var traces = Traces.new()
  traces.touch(:hands(:you), sesame)
  expect inspect(traces, is_cooked: true) == :served
  expect inspect(traces, is_cooked: false) == :unfinished
}

test "a spoiled plate is rejected with its trail, cooked or not" {
  expect inspect(spoiled(), each(true, false)) == :rejected([
    Link { event: 0, time: 0, from: sesame, to: :hands(:you) },
    Link { event: 1, time: 1, from: :hands(:you), to: :plate },
  ])
}

test "washing your hands afterward doesn't save the plate" {
  var traces = spoiled()
  _ = traces.wash(:hands(:you))
  expect inspect(traces, is_cooked: true) is :rejected(_)
}
