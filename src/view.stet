// Connects the game to the terminal's keys, clock and screen.
import extra/term_ui as ui
import extra/tui { Frame, Key }
import ./app { App, Input }
import ./briefing_page
import ./cooking_page
import ./help_page
import ./layout
import ./replay_page
import ./result_page
import ./room { ticks_per_second }
import ./styles

// This runs again after every key or timer, so it changes the game only inside a handler.
pub fn show(edit app: App) {
  ui.with_size((columns, rows) => {
    // Nobody can play what they can't see, so without room the clock and the keys both stop.
    has_room = columns >= layout.columns and rows >= layout.rows
    ui.intercept_keys(event => {
      :key(key, :plain) = event else return false
      input = input_for(key) else return false
      if has_room or input is :quit { app.handle(input) }
      true
    })

    if app.has_quit { ui.quit() }
    if not has_room {
      return ui.text("Please make the terminal at least {layout.columns} by {layout.rows}.")
    }

    // The beat starts afresh with each try, so the same key at the same moment gets the same tick.
    if app.page.is_during_try() and ui.every("tick", 1s / ticks_per_second) { app.tick() }

    ui.canvas((edit frame) => {
      layout.fill(edit frame)
      frame.put_frame((columns - layout.columns) / 2, (rows - layout.rows) / 2, draw_page(app))
    })
  })
}

table input_for(key: Key) -> Input? {
  :left or :char('a' | 'A')         => :play(:walk(:left))
  :right or :char('d' | 'D')        => :play(:walk(:right))
  :up or :char('w' | 'W')           => :play(:walk(:up))
  :down or :char('s' | 'S')         => :play(:walk(:down))
  :char(' ')                        => :play(:use)
  :char('e' | 'E')                  => :play(:scrub)
  :char('1')                        => :choose(:monday)
  :char('2')                        => :choose(:tuesday)
  :char('3')                        => :choose(:wednesday)
  :char('4')                        => :choose(:thursday)
  :char('5')                        => :choose(:friday)
  :char('6')                        => :choose(:saturday)
  :enter                            => :confirm
  :char('r' | 'R')                  => :retry
  :escape or :char('p' | 'P' | '?') => :pause
  :char('q' | 'Q')                  => :quit
  else                              => none
}

fn draw_page(app: App) -> Frame {
  var frame = Frame.new((layout.columns, layout.rows))
  layout.fill(edit frame)
  frame.put(1, 0, "ONE CLEAN PLATE", styles.heading)
  if app.page is not :welcome { frame.append("  {app.kitchen.night.title}", styles.plain) }
  if app.page is :paused(_) { frame.append(", paused", styles.plain) }
  match app.page {
    :welcome => help_page.draw(edit frame, enter_does: "start")
    :paused(_) => help_page.draw(edit frame, enter_does: "carry on")
    :briefing => briefing_page.draw(edit frame, app.kitchen, app.book)
    :cooking => cooking_page.draw(edit frame, app.kitchen)
    :replay(replay) => replay_page.draw(edit frame, replay, app.kitchen.room)
    :served(is_new_record) =>
      result_page.draw_served(edit frame, app.kitchen, app.best_stars, app.book, is_new_record)
    :guest_left => result_page.draw_guest_left(edit frame, app.kitchen, app.best_stars, app.book)
  }

  frame
}
