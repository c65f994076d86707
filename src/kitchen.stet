// One night's service: the player's orders, the cooks around them, and the guest who is waiting.
import random
import ./chef
import ./cooks { Cook, Role }
import ./floor { Direction, Fixture, Kind, Tile }
import ./nights { Night }
import ./orders { Order, Serving }
import ./room { Chore, Room, ticks_per_second }
import ./things { Person, Thing }
import ./traces { Link, leads_to }
import ./washes { Washes }

const at_the_door = Tile { x: 5, y: 7 }
const air_drying_ticks = 50
const notice_ticks = 25

// The cooks get this much of a start, or the player could simply outrun the sesame.
pub const order_time = 10 * ticks_per_second

// Keys may be pressed a little early, but not so early that the player has forgotten them.
const type_ahead_ticks = 3
const max_waiting_commands = 3

pub type Command = walk(Direction) | use | scrub
pub type Outcome = served | rejected(List<Link>) | guest_left

// Why a command did nothing.
pub type Notice =
  | nothing_here
  | too_early
  | not_next
  | wet_hands
  | no_sesame
  | cannot_scrub
  | unfinished

// `order` is the one in hand, and `steps_done` and `remakes` are about that one alone.
// `earlier_washes` is where the room's count stood when the last dish was served.
pub type Kitchen {
  pub readonly night: Night,
  pub readonly room: Room,
  pub readonly served_earlier: List<Serving> = [],
  pub readonly order: Order,
  pub readonly orders_to_come: List<Order>,
  pub readonly steps_done: Size = 0,
  pub readonly remakes: Size = 0,
  ordered_at: Size = order_time,
  earlier_washes: Washes = Washes {},
  cooks: List<Cook>,
  waiting_commands: List<Command> = [],
  hands_dry_at: Size = 0,
  last_notice: (Notice, Size)? = none,
}
  // Spoiled food can't be rescued. The only way to a clean plate is to start the dish again.
  claim every method {
    if (old @room).is_dirty(:plate) and not @room.is_dirty(:plate) { @steps_done == 0 }
  }
  // An order is only put behind you if it's clean and fully cooked, and then it keeps its stars.
  claim every method {
    if @served_earlier == old @served_earlier {
      @order == old @order
        and @ordered_at == old @ordered_at
        and @orders_to_come == old @orders_to_come
    } else {
      (old self).warrants(:served)
        and @served_earlier == old @served_earlier + [(old self).serving()]
        and [@order] + @orders_to_come == old @orders_to_come
    }
  }
  claim @earlier_washes.total == @served_earlier.sum(serving => serving.washes.total)
  claim @earlier_washes.needless == @served_earlier.sum(serving => serving.washes.needless)

pub fn Kitchen.new(night: Night, seed: i128) -> Kitchen {
  cooks = night.staff().map(role => Cook.new(role, night.cook_step, seed))
  people = night.staff().map(role => (role.person, role.start)) + [(Person.you, at_the_door)]

  var rng = random.stream(seed, Role.all.size)  // The cooks have the streams before this one.
  var orders_to_come = night.orders(edit rng)
  order = orders_to_come.remove(0)
  Kitchen { night, room: Room.new(people), order, orders_to_come, cooks }
}

pub fn Kitchen.next_step(self) -> Kind? { @order.dish.recipe().get(@steps_done) }
pub fn Kitchen.wet_ticks_left(self) -> Int { max(@hands_dry_at - @room.now(), 0) }
pub fn Kitchen.ticks_until_order(self) -> Int { max(@ordered_at - @room.now(), 0) }
pub fn Kitchen.ticks_waited(self) -> Int { max(@room.now() - @ordered_at, 0) }
pub fn Kitchen.seconds_waited(self) -> Int { @ticks_waited().ceil_div(ticks_per_second) }
pub fn Kitchen.ticks_left(self) -> Int { @order.patience * ticks_per_second - @ticks_waited() }

// What the order in hand earns, if it's served now.
pub fn Kitchen.serving(self) -> Serving {
  Serving {
    dish: @order.dish,
    seconds: @seconds_waited(),
    stars: @order.stars(@seconds_waited()),
    washes: @room.your_washes.since(@earlier_washes),
  }
}

// Every order so far, once the one in hand has been served.
pub fn Kitchen.servings(self) -> List<Serving> {
  // No wash is lost between dishes, or charged to two of them.
  claim result.sum(serving => serving.washes.total) == @room.your_washes.total
  claim result.sum(serving => serving.washes.needless) == @room.your_washes.needless

  @served_earlier + [@serving()]
}

pub fn Kitchen.order_number(self) -> Int { @served_earlier.size + 1 }
pub fn Kitchen.order_count(self) -> Int { @order_number() + @orders_to_come.size }

// Why the last command did nothing, for a short while, and only as long as that's still so.
pub fn Kitchen.notice(self) -> Notice? {
  (notice, time) = try @last_notice
  if notice is :too_early and @ticks_until_order() == 0 { return none }
  if notice is :wet_hands and @wet_ticks_left() == 0 { return none }
  if @room.now() < time + notice_ticks { notice } else { none }
}

// The command is carried out on a later tick. A key that's held down counts only once in the
// queue, so the player stops when it's let go.
pub fn Kitchen.press(edit self, command: Command) {
  if @room.bodies[:you].job is some(job) and job.end > @room.now() + type_ahead_ticks { return }
  if @waiting_commands.size < max_waiting_commands and @waiting_commands.last() != command {
    @waiting_commands.push(command)
  }
}

pub fn Kitchen.tick(edit self) -> Outcome? {
  claim if result is some(outcome) { @warrants(outcome) }

  claim if (old @room).is_dirty(:plate) { @room.is_dirty(:plate) }

  if @ticks_left() == 0 { return :guest_left }
  @room.tick()
  for edit cook in @cooks { cook.act(edit @room) }

  @move_player()
}

// Whether the order in hand may end this way, as things are now.
pub spec fn Kitchen.warrants(self, outcome: Outcome) -> Bool {
  match outcome {
    :served => not @room.is_dirty(:plate) and @steps_done >= @order.dish.recipe().size
    :rejected(trail) => @room.is_dirty(:plate) and leads_to(@room.traces.log, trail, :plate)
    :guest_left => @room.traces.now == @ordered_at + @order.patience * ticks_per_second
  }
}

// Whether two kitchens are the same in everything but the record of touches and washes, and how
// many of those washes were needless.
pub spec fn Kitchen.differs_only_in_traces(self, other: Kitchen) -> Bool {
  identical(other, Kitchen {
    ..self,
    room: other.room,
    served_earlier: other.served_earlier,
    earlier_washes: other.earlier_washes,
  })
    and @served_earlier.map(without_needless) == other.served_earlier.map(without_needless)
    and identical(@room.bodies, other.room.bodies)
    and @room.traces.now == other.room.traces.now
}

spec fn without_needless(serving: Serving) -> Serving {
  Serving { ..serving, washes: Washes { total: serving.washes.total } }
}

// Starts the order again on a washed plate. Every other trace stays where it is.
pub fn Kitchen.remake(edit self) {
  proved require @room.is_dirty(:plate)
  claim not @room.is_dirty(:plate) and @steps_done == 0
  claim every thing: Thing {
    if thing != :plate { @room.is_dirty(thing) == (old @room).is_dirty(thing) }
  }

  @room.wash_plate()
  @waiting_commands.clear()
  @steps_done = 0
  @remakes += 1
}

// Takes the next order, while the kitchen carries on. The plate that was served had no trace on it,
// so the fresh one needs no washing.
pub fn Kitchen.take_next_order(edit self) {
  proved require @warrants(:served) and not @orders_to_come.is_empty()
  claim @steps_done == 0 and @remakes == 0 and @ordered_at == @room.traces.now
  claim identical(@room, old @room) and identical(@cooks, old @cooks)
  claim @hands_dry_at == old @hands_dry_at
  claim @serving().washes == Washes {}

  @served_earlier.push(@serving())
  @order = @orders_to_come.remove(0)
  @ordered_at = @room.now()
  @earlier_washes = @room.your_washes
  @steps_done = 0
  @remakes = 0
}

fn Kitchen.move_player(edit self) -> Outcome? {
  claim if (old @room).is_dirty(:plate) { @room.is_dirty(:plate) }

  if @room.finish_job(:you) is some(chore) {
    match chore {
      :cook => @steps_done += 1
      :wash_hands => @hands_dry_at = @room.now() + air_drying_ticks
      :dry_hands => @hands_dry_at = @room.now()
      :handle | :scrub => {}
    }

    return none
  }

  if not @room.is_free(:you) or @waiting_commands.is_empty() { return none }
  @last_notice = none
  match (@waiting_commands.remove(0), @room.bodies[:you].tile.fixture()) {
    (:walk(direction), _) => @room.walk(:you, direction, 1)
    (:use | :scrub, none) => @refuse(:nothing_here)
    (:use, some(:door)) => return @present_plate()
    (:use, some(fixture)) => @use(fixture)
    (:scrub, some(fixture)) => @scrub(fixture)
  }

  none
}

fn Kitchen.use(edit self, fixture: Fixture) {
  match fixture.kind {
    :sink => @start_job(:wash_hands)
    :towel => @start_job(:dry_hands)
    :sesame => @refuse(:no_sesame)
    _ if @ticks_until_order() > 0 => @refuse(:too_early)
    kind if @next_step() != kind => @refuse(:not_next)
    _ if @wet_ticks_left() > 0 => @refuse(:wet_hands)
    else => @start_job(:cook)
  }
}

fn Kitchen.scrub(edit self, fixture: Fixture) {
  if not fixture.kind.can_be_scrubbed() { return @refuse(:cannot_scrub) }
  @start_job(:scrub)
}

// Keys that are still waiting would be forgotten by the end of the job.
fn Kitchen.start_job(edit self, chore: Chore) {
  @room.start_job(:you, chore)
  @waiting_commands.clear()
}

fn Kitchen.present_plate(edit self) -> Outcome? {
  claim (result is none) == (not @room.is_dirty(:plate) and @steps_done < @order.dish.recipe().size)

  match chef.inspect(@room.traces, is_cooked: @next_step() is none) {
    :served => :served
    :rejected(trail) => :rejected(trail)
    :unfinished => {
      @refuse(:unfinished)
      none
    }
  }
}

fn Kitchen.refuse(edit self, notice: Notice) { @last_notice = (notice, @room.now()) }
