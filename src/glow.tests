import ./floor { Fixture }
import ./kitchen { Kitchen }
import ./play { has_sesame }
import ./things { Person, sesame }

const ana: Thing = :hands(:ana)

test "a new trace glows for two and a half seconds, and touching it again doesn't bring it back" {
  var traces = Traces.new()
  traces.touch(ana, sesame)
  for age in 0..25 {
    expect glows(traces) == Map.of_pairs([(ana, Glow.trace(age))])
    traces.tick()
  }

  traces.touch(ana, sesame)
  expect glows(traces).is_empty()
}

test "the plate glows like anything else, whichever side of the touch it's on" {
  var traces = Traces.new()
  (a, b) = each((Thing.plate, sesame), (sesame, Thing.plate))
  traces.touch(a, b)
  expect glows(traces) == Map.of_pairs([(Thing.plate, Glow.trace(0))])
}

test "a wash looks the same whether or not it was needed" {
  var traces = Traces.new()
  if each(true, false) { traces.touch(ana, sesame) }
  _ = traces.wash(ana)
  for _ in 0..12 {
    expect glows(traces) == Map.of_pairs([(ana, Glow.suds)])
    traces.tick()
  }

  expect glows(traces).is_empty()
}

test "a trace on something that was just washed is the newest glow" {
  var traces = Traces.new()
  _ = traces.wash(ana)
  traces.touch(:hands(:ben), sesame)
  traces.touch(ana, :hands(:ben))
  expect glows(traces).keys() == [:hands(:ben), ana]
}

test "someone who watches only the glows always knows just what's dirty" {
  var kitchen = Kitchen.new(:friday, each(0..10)), remembered = Set.of([sesame])
  things = Person.all.map(person => Thing.hands(person))
    + Fixture.all.map(fixture => Thing.fixture(fixture))
  while kitchen.tick() is none {
    for thing, glow in glows(kitchen.room.traces) {
      if glow is :suds { _ = remembered.swap_remove(thing) } else { remembered.add(thing) }
    }

    for thing in things {
      expect remembered.has(thing) == has_sesame(kitchen.room, thing)
    }
  }
}
