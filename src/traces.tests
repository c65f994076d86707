const ana: Thing = :hands(:ana)
const ben: Thing = :hands(:ben)
const handle: Thing = :fixture(:top_fridge)
const towel: Thing = :fixture(:top_towel)

// One action happens at each tick, starting at 1.
fn after(actions: [Action]) -> Traces {
  var traces = Traces.new()
  for action in actions {
    traces.tick()
    match action {
      :touch(a, b) => traces.touch(a, b)
      :wash(thing) => _ = traces.wash(thing)
    }
  }

  traces
}

fn stops(traces: Traces, thing: Thing) -> List<(Int, Thing)>? {
  trail = try traces.trail(thing)
  trail.map(link => (Int(link.time), link.to))
}

test "sesame spreads from hand to handle to towel, whichever touches which" {
  traces =
    after([:touch(ana, sesame), :touch(ana, handle), :touch(ben, handle), :touch(ben, towel)])
  expect stops(traces, towel) == [(1, ana), (2, handle), (3, ben), (4, towel)]
  expect stops(traces, :plate) is none
}

test "a touch from before the sesame arrived passes nothing on" {
  expect stops(after([:touch(ana, handle), :touch(ana, sesame)]), handle) is none
}

test "washing cleans one thing, and leaves the trails that ran through it" {
  traces = after([:touch(ana, sesame), :touch(ana, handle), :wash(ana)])
  expect stops(traces, ana) is none and stops(traces, handle) == [(1, ana), (2, handle)]
}

test "washed hands can pick their own trace up again" {
  traces = after([:touch(ana, sesame), :touch(ana, towel), :wash(ana), :touch(ana, towel)])
  expect stops(traces, ana) == [(1, ana), (2, towel), (4, ana)]
}

test "a trace doesn't wear off, with time or with use" {
  var traces = after([:touch(ana, sesame), :touch(ana, ben), :touch(ana, ana), :touch(ana, towel)])
  for _ in 0..100_000 { traces.tick() }
  expect stops(traces, ana) == [(1, ana)]
}
