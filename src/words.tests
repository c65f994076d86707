import ./floor { Fixture }
import ./things { Person }

test narration {
  :fixture(:jar), :hands(:ana)   => "Ana reached into the sesame jar."
  :fixture(:ladle), :hands(:ben) => "Ben picked it up from the ladle."
  :hands(:ben), :fixture(:tongs) => "Ben left it on the tongs."
  :hands(:kit), :hands(:you)     => "Kit brushed against your hands."
  :fixture(:top_pan), :plate     => "It went from the top pan onto the plate."
  :hands(:you), :plate           => "It went from your hands onto the plate."
  :plate, :hands(:you)           => "It went from the plate onto your hands."
  :plate, :fixture(:tongs)       => "It went from the plate onto the tongs."
}

// A person goes by their name, with no "the", and anything else has one.
fn mentions(sentence: Str, thing: Thing) -> Bool {
  match thing {
    :hands(person) => {
      who = person.title.lower_ascii()
      sentence.lower_ascii().contains(who) and not sentence.lower_ascii().contains("the {who}")
    }
    :fixture(fixture) => sentence.contains("the {fixture.title}")
    :plate => sentence.contains("the plate")
  }
}

test "any touch is told with both of its things properly named" {
  things = Person.all.map(person => Thing.hands(person))
    + Fixture.all.map(fixture => Thing.fixture(fixture))
    + [Thing.plate]
  (from, to) = (each(things), each(things))
  expect mentions(narration(from, to), from) and mentions(narration(from, to), to)
}
