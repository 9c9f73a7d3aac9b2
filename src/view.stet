// How the screen is laid out, and what each key does.
import extra/term_ui as ui
import extra/tui { Key, Run, Style }
import ./app { App, Popup, Showing }
import ./chalk { Chalk, Sheet }
import ./comb_view
import ./daylight { clock_text, sun_at, tick }
import ./geometry { kilometers, signed }
import ./guide
import ./levels { Help, Level, help_on }
import ./map_view
import ./notebook { Answer }
import ./palette { bright, plain, quiet }
import ./report
import ./season { Season }
import ./sketch { Sketch }

const min_columns = 80
const min_rows = 24
const report_columns = 43

// This runs again after every key or timer, so change the state only inside a handler.
pub fn show(edit app: App) {
  ui.column(width: :fill, height: :fill, style: plain, () => ui.with_size((columns, rows) => {
    if columns >= min_columns and rows >= min_rows { return play(edit app) }

    // The day's timer isn't running here, so nothing is missed.
    ui.text(
      "The bees need a terminal of {min_columns} by {min_rows}. Enlarge it, or press q.",
      style: plain,
    )
    if is_typed('q') { ui.quit() }
  }))
}

fn is_typed(char: Char) -> Bool { ui.is_pressed(:char(char)) }

fn play(edit app: App) {
  // Any key clears the notice that there are no pages, and then does what it usually does.
  if app.was_refused_page {
    ui.intercept_keys(_ => {
      app.dismiss_refusal()
      false
    })
  }

  if app.is_in_menu {
    menu(edit app)
  } else {
    header(app.season)
    match app.season.phase {
      :daytime => daytime(edit app)
      :evening => evening(edit app)
      :over => season_end(edit app)
    }
  }

  if is_typed('?') { app.popup = :help }
  if app.popup is some(open) { popup(edit app, open) }
  if app.is_clock_running() and ui.every("tick", Duration.from_ms(tick)) { app.tick() }
}

fn menu(edit app: App) {
  ui.row(height: :fill, () => {
    pane((edit sketch) => comb_view.draw_floor(edit sketch, app.season.colony))
    ui.column(
      width: :fixed(40),
      gap: 1,
      padding: (2, 1),
      () => guide.menu(app.chosen_level, app.best_honey),
    )
  })

  key_line([("↑↓", "choose"), ("Enter", "play"), ("?", "how to read a dance"), ("q", "quit")])

  if ui.is_pressed(:up) { app.move_level(-1) }
  if ui.is_pressed(:down) { app.move_level(1) }
  if ui.is_pressed(:enter) { app.start_season() }
  if is_typed('q') { ui.quit() }
}

fn popup(edit app: App, open: Popup) {
  match open {
    :help => dialog("How to read a dance", 78, () => {
      guide.help()
      key_line([("Esc", "close")])
      if ui.is_pressed(:escape) or is_typed('?') or is_typed('q') { app.popup = none }
    })
    :ending_day => if confirms(edit app, "End the day with markers to spare?") { app.end_day() }
    :giving_up => if confirms(edit app, "Give up this season?") { app.leave_season() }
  }
}

fn confirms(edit app: App, question: Str) -> Bool {
  var is_confirmed = false
  dialog(question, 44, () => {
    key_line([("y", "yes"), ("n", "no")])
    is_confirmed = is_typed('y')
    if is_typed('n') or ui.is_pressed(:escape) { app.popup = none }
  })

  is_confirmed
}

fn dialog(title: Str, width: Size, children: fn()) {
  ui.dialog(title, title, width: :fixed(width), () => {
    ui.column(gap: 1, padding: (1, 1), style: plain, () => children())
  })
}

fn daytime(edit app: App) {
  ui.row(height: :fill, () => {
    comb_half(app)
    map_half(app)
  })

  ui.label(" {advice(app)}", style: plain)
  key_line(
    comb_keys(app.showing) + [
      ("←→↑↓", "aim"),
      ("Space", "mark"),
      ("z", "wait"),
      ("e", "dusk"),
      ("?", "help"),
      ("q", "leave"),
    ]
  )

  watching_keys(edit app)
  reading_keys(edit app)
  marking_keys(edit app)
  if is_typed('k') { app.toggle_pin() }
  if is_typed('z') { app.wait_an_hour() }
  if is_typed('p') { app.toggle_pause() }
  if is_typed('q') { app.popup = :giving_up }
  if is_typed('e') {
    if app.season.markers_left() == 0 { app.end_day() } else { app.popup = :ending_day }
  }
}

// The line of keys has room for only those that suit what the comb is showing.
table comb_keys(showing: Showing) -> List<(Str, Str)> {
  :whole_comb  => [("1-6", "follow"), ("n", "notebook")]
  :close_up(_) => [("Esc", "back"), ("n", "notebook")]
  :page(_)     => [("[]", "turn"), ("k", "pin"), ("n", "close")]
}

fn watching_keys(edit app: App) {
  for bee, digit in "123456".char_list() {
    if is_typed(digit) { app.follow(bee) }
  }

  if ui.is_pressed(:tab) { app.follow_next() }
}

fn reading_keys(edit app: App) {
  if is_typed('n') { app.toggle_notebook() }
  if is_typed('[') { app.turn_page(-1) }
  if is_typed(']') { app.turn_page(1) }
  if ui.is_pressed(:escape) { app.step_back() }
}

// Each key turns the aim by some degrees, or moves it out by some meters.
const aim_keys: List<(Key, Int, Int)> = [
  (:left, -3, 0),
  (:right, 3, 0),
  (:up, 0, 50),
  (:down, 0, -50),
  (:char('a'), -15, 0),
  (:char('d'), 15, 0),
  (:char('w'), 0, 250),
  (:char('s'), 0, -250),
]

fn marking_keys(edit app: App) {
  for (key, degrees, meters) in aim_keys {
    if ui.is_pressed(key) { app.move_aim(degrees, meters) }
  }

  if is_typed(' ') { app.place_marker() }
  if is_typed('u') { app.take_back_marker() }
}

fn advice(app: App) -> Text {
  if app.was_refused_page and not app.has_pages() {
    return "There are no pages today. Follow a dancer until one of her runs ends."
  }

  if app.is_paused {
    return "Paused. You can still aim and mark. Press p to go on."
  }

  if app.season.markers_left() == 0 {
    return "Every marker is out. Press e to end the day, or u to take one back."
  }

  match app.showing {
    :whole_comb if app.season.colony.foragers.any(activity => activity is :dancing(_)) =>
      "Press a dancer's number to follow her. Its color shows her pollen."
    :whole_comb => "Nobody is dancing. The foragers are out, or no flowers are open in range."
    :close_up(dancer) if dancer.is_dancing(app.season.colony.now) =>
      reading_advice(help_on(app.season.level()))
    :close_up(_) if app.page_on_dial() is none =>
      "You caught only the end of her dance. Tab finds another dancer."
    :close_up(_) => "Her chalk keeps in the notebook until dusk. Tab finds a dancer."
    :page(_) => "Pin a page to see its runs on the others, turned to allow for the sun."
  }
}

table reading_advice(help: Help) -> Str {
  :needle    => "Steer the blue + into the middle of her runs, and mark. a d w s move it fast."
  :readout   => "Judge her angle on the dial, and aim to match it. A second is a kilometer."
  :clear_sky => "Add her angle to where the sun was. Each second of waggling is a kilometer."
  :clouds    => "The sun is at 90° at 06:00 and 180° at noon, and turns 15° an hour."
}

fn map_half(app: App) {
  ui.column(width: :fill, () => {
    pane((edit sketch) => map_view.draw_by_day(edit sketch, app.season, app.aim, app.chalk()))
    var reading = "aim {app.aim.bearing}°, {kilometers(app.aim.distance)}"
    if help_on(app.season.level()) is :needle | :readout {
      reading += ", {signed(app.aim_on_dial())} on the dial"
    }

    ui.label(reading, style: Style { ..plain, color: palette.sky }, align: :center)
  })
}

fn comb_half(app: App) {
  (colony, level) = (app.season.colony, app.season.level())
  ui.column(width: :fill, () => match app.showing {
    :whole_comb => {
      pane((edit sketch) => comb_view.draw_floor(edit sketch, colony))
      ui.label(
        "runs err by up to {level.degrees}° and {level.percent}%",
        style: quiet,
        align: :center,
      )
    }
    :close_up(dancer) => dial(
      app,
      (edit sketch, chalk) => comb_view.draw_close_up(edit sketch, dancer, chalk, colony.now),
    )
    :page(open) =>
      dial(app, (edit sketch, _) => comb_view.draw_page(edit sketch, app.sheet(open), level))
  })
}

// A close-up or a page, with the level's needle over it and the stopwatch below.
fn dial(app: App, draw: fn(edit Sketch, Chalk)) {
  chalk = app.chalk() else panic("only the whole comb has no chalk")
  pane((edit sketch) => {
    draw(edit sketch, chalk)
    if help_on(app.season.level()) is :needle {
      comb_view.draw_needle(edit sketch, app.aim_on_dial(), app.aim.distance)
    }
  })

  ui.label(comb_view.timings(chalk), style: plain, align: :center)
}

fn evening(edit app: App) {
  ui.row(height: :fill, () => {
    report_half(app.season, () => report.choices(app.season, app.choice))
    pane((edit sketch) => map_view.draw_at_dusk(edit sketch, app.season, app.chosen_place()))
  })

  key_line([("↑↓", "choose"), ("Enter", "start the next day"), ("?", "help"), ("q", "leave")])

  if ui.is_pressed(:up) { app.move_choice(-1) }
  if ui.is_pressed(:down) { app.move_choice(1) }
  if ui.is_pressed(:enter) { app.start_next_day() }
  if is_typed('q') { app.popup = :giving_up }
}

fn season_end(edit app: App) {
  proved require app.season.phase == :over

  answer = if app.showing is :page(open) { app.notebook.answer(open, app.season) } else { none }
  ui.row(height: :fill, () => {
    if app.showing is :page(open) and answer is some(truth) {
      answer_half(app.sheet(open), truth, app.season.level())
    } else {
      report_half(app.season, () => {
        report.verdict(app.season)
        ui.text("Replay it with --seed {app.seed}", style: quiet)
        if app.was_refused_page {
          ui.label("There are no pages in the notebook.", style: plain)
        }
      })
    }

    pane((edit sketch) => map_view.draw_revealed(edit sketch, app.season, answer))
  })

  if app.showing is :page(_) {
    key_line([("[]", "turn"), ("n", "close"), ("Enter", "back to the menu")])
  } else {
    key_line([("n", "notebook"), ("Enter", "back to the menu")])
  }

  reading_keys(edit app)
  if ui.is_pressed(:enter) or is_typed('q') { app.leave_season() }
}

fn answer_half(sheet: Sheet, answer: Answer, level: Level) {
  ui.column(width: :fixed(report_columns), padding: (1, 0), () => {
    pane((edit sketch) => {
      comb_view.draw_page(edit sketch, sheet, level)
      comb_view.draw_needle(edit sketch, answer.angle(), answer.distance())
    })

    ui.label(comb_view.timings(sheet.chalk), style: plain, align: :center)
    report.answer(answer)
  })
}

fn report_half(season: Season, rest: fn()) {
  ui.column(width: :fixed(report_columns), gap: 1, padding: (1, 1), () => {
    ui.column(() => report.days_results(season))
    ui.column(() => rest())
  })
}

fn pane(draw: fn(edit Sketch)) {
  ui.canvas((edit frame) => {
    var sketch = Sketch.new(frame.columns, frame.rows, palette.night)
    draw(edit sketch)
    sketch.paint(edit frame)
  })
}

fn header(season: Season) {
  (level, now) = (season.level(), season.colony.now)
  ui.row(gap: 3, padding: (1, 0), () => {
    ui.label(level.title, style: bright)
    ui.label("day {season.day()} of {level.days}", style: plain)
    if season.phase is :daytime {
      ui.label(clock_text(now), style: plain)
      if level.shows_sun(now) {
        ui.label("☼ sun {sun_at(now)}°", style: bright)
      } else {
        ui.label("sun hidden", style: quiet)
      }
    }

    ui.spacer()
    ui.label("honey {season.honey()} of {level.goal} jars", style: plain)
  })
}

fn key_line(keys: [(Str, Str)]) {
  var runs = List<Run>()
  for (key, action) in keys {
    runs.push(Run { text: " {key}", style: bright })
    runs.push(Run { text: " {action} ", style: quiet })
  }

  ui.styled_text(runs, wraps: false)
}
