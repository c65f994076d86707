fn Scene.of(people: [(Person, Tile)], glows: [(Thing, Glow)] = []) -> Scene {
  bodies = Map.of(people, ((person, tile)) => (person, Body { tile }))
  Scene { time: 0, bodies, glows: Map.of_pairs(glows) }
}

test "the kitchen, with a trace on Ana's hands and the top board, and suds on the ladle" {
  scene = Scene.of(
    [(:you, Tile { x: 5, y: 7 }), (:ana, Tile { x: 3, y: 1 })],
    [(:hands(:ana), :trace(24)), (:fixture(:top_board), :trace(0)), (:fixture(:ladle), :suds)],
  )
  expect Scene { ..scene, wanted: :pan }.draw().text().trim_end() == """
    ░░░[▌ ·  ]░∴∴∴∴∴∴∴░ ╰──╯━━░[░░░░░]░ ▒▒▒▒▒ ░╰~~~~~╯░░░░
    ░░░fridge ░ board ░ ▸pan  ░ oven  ░ towel ░ sink  ░░░░
    ░            Ana                                     ░
    ░            ∴∴∴                                     ░
    ░                                                    ░
    ░                                                    ░
    ░                                                    ░
    ░                                                    ░
    ░    ░░°°°°°°°░░░    ░░ (∴∴∴) ░░░    ░░ >═══o ░░░    ░
    ░    ░░ ladle ░░░    ░░SESAME ░░░    ░░ tongs ░░░    ░
    ░                                                    ░
    ░                                                    ░
    ░                                                    ░
    ░                                                    ░
    ░                    You                             ░
    ░                    ╰●╯                             ░
    ░░░╰~~~~~╯░ ▒▒▒▒▒ ░║(o_o)║░ ╰──╯━━░ ▄▄▄▄o ░[▌ ·  ]░░░░
    ░░░ sink  ░ towel ░ chef  ░ ▸pan  ░ board ░fridge ░░░░
    """
}

test "everyone on one tile can be seen, even against a wall" {
  tile = Tile { x: each(0, 6, 12), y: 2 }
  expect Scene.of(Person.all.map(person => (person, tile)))
    .draw()
    .text()
    .contains("YouAnaBenKitGus")
}

test "a crowd doesn't hide its neighbors, or the trace on anyone's hands" {
  left = each(0, 5, 10)
  people = Person.all.map(person => (person, Tile { x: left + each(0..3), y: 2 }))
  glowing = Person.all.map(person => (Thing.hands(person), Glow.trace(0)))
  lines = Scene.of(people, glowing).draw().text().lines().map(line => copy line)
  expect Person.all.all(person => lines[4].contains(person.title)) and lines[5].count("∴") == 14
  for (person, tile) in people {
    for (other, _) in people.filter(((_, farther)) => farther.x > tile.x) {
      expect lines[4].cut_text(person.title).1?.contains(other.title) == true
    }
  }
}

test "your hands and the plate glow separately" {
  (thing, shown) = each((Thing.plate, "╰∴╯"), (:hands(:you), "∴●∴"))
  expect Scene.of([(:you, Tile { x: 1, y: 2 })], [(thing, :trace(0))]).draw().text().contains(shown)
}

test "a trace is dark on amber for as long as it glows" {
  thing = each(Thing.plate, Thing.hands(:you), Thing.fixture(:oven))
  frame = Scene.of([(:you, Tile { x: 1, y: 2 })], [(thing, :trace(each(0..25)))]).draw()
  marks =
    frame.runs().flat_map(row => row).filter(run => run.text.replace("(∴∴∴)", "").contains("∴"))
  expect not marks.is_empty()
  for mark in marks {
    expect mark.style.color == :numbered(16)
    expect mark.style.background is :numbered(226 | 220 | 214 | 172 | 130)
  }
}
