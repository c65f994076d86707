// Which page the game is on, and what each input does there. It knows nothing of the screen.
import random { Rng }
import ./kitchen { Command, Kitchen }
import ./nights { Night }
import ./replay { Replay }

pub type Input = play(Command) | confirm | quit
pub type Page = cooking | replay(Replay) | served | guest_left

pub type App {
  pub readonly page: Page = :cooking,
  pub readonly kitchen: Kitchen,
  pub readonly has_quit: Bool = false,
  rng: Rng,
}

pub fn App.new(seed: i128) -> App {
  var rng = random.new(seed)
  App { kitchen: Kitchen.new(:monday, rng.next()), rng }
}

pub fn App.handle(edit self, input: Input) {
  match (@page, input) {
    (_, :quit) => @has_quit = true
    (:cooking, :play(command)) => @kitchen.press(command)
    (:replay(_), :play(:walk(direction))) => if edit @page is :replay(replay) {
      replay.skip(direction.dx + direction.dy)
    }
    (:replay(_), :confirm) => {
      @kitchen.remake()
      @page = :cooking
    }
    (:served | :guest_left, :confirm) => @begin(@kitchen.night)
    else => {}
  }
}

pub fn App.tick(edit self) {
  if edit @page is :replay(replay) { replay.tick() }
  if @page is not :cooking { return }
  match @kitchen.tick() else return {
    :served => @page = :served
    :guest_left => @page = :guest_left
    :rejected(trail) => @page = :replay(Replay.new(trail))
  }
}

// The cooks have new habits each time, so a night can't be learned by heart.
fn App.begin(edit self, night: Night) {
  @kitchen = Kitchen.new(night, @rng.next())
  @page = :cooking
}
