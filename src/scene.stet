// Draws the kitchen. A Scene has no traces in it, so a drawing can't give away an old one.
import extra/tui { Frame, Style }
import ./floor
import ./floor { Fixture, Kind, Tile }
import ./glow { Glow, glow_ticks }
import ./room { Bodies, Body }
import ./styles { paint }
import ./things { Person, Thing }

// `wanted` is the kind of fixture that the player should go to.
pub data Scene { time: Size, bodies: Bodies, glows: Map<Thing, Glow>, wanted: Kind? = none }

const tile_columns = 4
const tile_rows = 2
const fixture_columns = 7
const person_columns = 3

// There's a wall on each side of the floor.
pub const columns = floor.width * tile_columns + 2
pub const rows = floor.height * tile_rows

const counter = 239
const fading_amber: [u8; 5] = [226, 220, 214, 172, 130]

table look(kind: Kind) -> (Str, Str, u8) {
  :sesame => (" (∴∴∴) ", "SESAME", 220)
  :fridge => ("[▌ ·  ]", "fridge", 153)
  :board  => (" ▄▄▄▄o ", "board", 181)
  :pan    => (" ╰──╯━━", "pan", 252)
  :oven   => ("[░░░░░]", "oven", 210)
  :ladle  => (" ╰╯──╮ ", "ladle", 252)
  :tongs  => (" >═══o ", "tongs", 252)
  :sink   => ("╰~~~~~╯", "sink", 81)
  :towel  => (" ▒▒▒▒▒ ", "towel", 183)
  :door   => ("║(o_o)║", "chef", 231)
}

table apron(person: Person) -> u8 {
  :you => 231
  :ana => 211
  :ben => 75
  :kit => 141
  :gus => 73
}

pub fn Scene.draw(self) -> Frame {
  var frame = Frame.new((columns, rows))
  for y in 0..floor.height {
    for x in -1..=floor.width {
      tile = Tile { x, y }
      (column, row) = corner(tile)
      (pattern, style) = if tile.is_floor() {
        (" ", ground(tile))
      } else {
        ("░", paint(240, counter))
      }

      for line in 0..tile_rows {
        frame.put(column, row + line, pattern.repeat(tile_columns), style)
      }
    }
  }

  for fixture in Fixture.all { @draw_fixture(edit frame, fixture) }
  for person, body in @bodies { @draw_person(edit frame, person, body) }

  frame
}

fn corner(tile: Tile) -> (Int, Int) { (1 + tile.x * tile_columns, tile.y * tile_rows) }

fn ground(tile: Tile) -> Style {
  paint(252, if (tile.x + tile.y) % 2 == 0 { 234 } else { 235 })
}

fn Scene.draw_fixture(self, edit frame: Frame, fixture: Fixture) {
  (column, row) = corner(Tile { x: fixture.x, y: fixture.y })
  (picture, name, color) = look(fixture.kind)
  is_wanted = @wanted == fixture.kind
  label = centered(if is_wanted { "▸{name}" } else { "{name}" }, fixture_columns)
  usual = paint(color, 237)
  (shown, style) = @appearance(:fixture(fixture), picture, usual)
  label_style = if is_wanted and style == usual { paint(231, 28, bold: true) } else { style }
  frame.put(column - 2, row, shown, style)
  frame.put(column - 2, row + 1, label, label_style)
}

fn Scene.draw_person(self, edit frame: Frame, person: Person, body: Body) {
  (column, row) = (@column_of(person), corner(body.tile).1)
  frame.put(column, row, person.title, paint(16, apron(person), bold: true))

  is_stirring = body.job is not none and @time / 2 % 2 == 0
  usual = Style { ..ground(body.tile), color: :numbered(apron(person)) }
  (hands, hands_style) = @appearance(:hands(person), if is_stirring { "╭ ╮" } else { "╰ ╯" }, usual)
  frame.put(column, row + 1, hands, hands_style)
  if person is :you {
    (plate, plate_style) = @appearance(:plate, "●", usual)
    frame.put(column + 1, row + 1, plate, plate_style)
  }
}

// Where to draw someone. A crowd is wider than its tile, so the others in that row make room, and
// nobody's hands are ever hidden.
fn Scene.column_of(self, person: Person) -> Int {
  y = @bodies[person].tile.y
  in_row = Person.all.filter(other => @bodies.get(other)?.tile.y == y)
  var first_free = 0
  for place, other in in_row.sorted_by(other => @bodies[other].tile.x) {
    last_possible = columns - person_columns * (in_row.size - place)
    column = @column_in_crowd(other).clamp(first_free, last_possible)
    if other == person { return column }
    first_free = column + person_columns
  }

  panic("a person is in their own row")
}

// People who share a tile stand side by side, around its middle.
fn Scene.column_in_crowd(self, person: Person) -> Int {
  tile = @bodies[person].tile
  crowd = Person.all.filter(other => @bodies.get(other)?.tile == tile)
  place = crowd.find(person) else panic("a person is on their own tile")
  corner(tile).0 - person_columns * (crowd.size - 1) / 2 + person_columns * place
}

// A glow changes the characters as well as the color, so the game can be played without color.
fn Scene.appearance(self, thing: Thing, picture: Str, usual: Style) -> (Text, Style) {
  size = picture.char_count()
  match @glows.get(thing) else return (picture, usual) {
    :trace(age) => {
      shade = fading_amber[age * fading_amber.size / glow_ticks]
      ("∴".repeat(size), paint(16, shade, bold: true))
    }
    :suds => ("°".repeat(size), paint(16, 123))
  }
}

fn centered(text: Str, width: Int) -> Text {
  text.pad_start((width + text.char_count()) / 2).pad_end(width)
}
