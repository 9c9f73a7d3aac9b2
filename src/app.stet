// The state of the interface, and what the player can do to it. It knows nothing about the screen.
import ./aim { Aim }
import ./chalk { Chalk, Sheet, point_alike, sun_for_map }
import ./colony { forager_count, is_real }
import ./dance { Run }
import ./dancer { Dancer }
import ./daylight { hour, sun_at }
import ./geometry { Point }
import ./levels { Level }
import ./markers { Marker, Source }
import ./notebook { Notebook, Page }
import ./season { Season }

// The clock stops while one of these is open.
pub type Popup = help | ending_day | giving_up

// What the comb shows: all of it, the dancer who's being followed, or a page of the notebook.
pub type Showing = whole_comb | close_up(Dancer) | page(Size)

pub type App {
  // Behind the menu, this is just for show.
  pub readonly season: Season,
  pub readonly is_in_menu: Bool = true,
  pub readonly chosen_level: Level = :meadow,
  // This is the seed of the season that's being played, or else of the next.
  pub readonly seed: u64,
  pub readonly best_honey: Map<Level, Int> = Map(),
  pub popup: Popup? = none,
  pub readonly is_paused: Bool = false,
  pub readonly showing: Showing = :whole_comb,
  pub readonly notebook: Notebook = Notebook.new(),
  // Like the open page, these count through all of the season's pages.
  pub readonly pinned_pages: List<Size> = [],
  // The player has just asked for the notebook, and it had no page to open.
  pub readonly was_refused_page: Bool = false,
  pub readonly aim: Aim = Aim {},
  // In the evening, 0 is to stay, and the rest count through the season's destinations.
  pub readonly choice: Size = 0,
}
  // Nothing swaps the country or the level in the middle of a season.
  claim every method except [start_season, leave_season] {
    @is_in_menu == old @is_in_menu
      and @seed == old @seed
      and (@is_in_menu
        or (@season.colony.around.patches == old @season.colony.around.patches
          and @season.level() == old @season.level()))
  }
  // Only starting the next day moves the hives.
  claim every method except [start_season, leave_season, start_next_day] {
    @is_in_menu or @season.hives() == old @season.hives()
  }
  // A marker stays where it was put, unless the player takes it back.
  claim every method except [start_season, leave_season, place_marker, take_back_marker] {
    @is_in_menu
      or (@season.markers.all.size == old @season.markers.all.size
        and every i, marker in old @season.markers.all {
          @season.markers.all[i].place == marker.place
        })
  }
  // The chalk is always of one of today's dances, so it points from where the hives are now.
  claim if not @is_in_menu and @showing is :close_up(dancer) {
    is_real(:dancing(dancer.dance), @season.colony.around, @season.colony.now)
  }
  // The notebook gains just the runs that end while their dance is being followed, and loses none.
  claim every method except [start_season, leave_season] {
    @is_in_menu or every dancer: Dancer {
      every run: Run {
        @notebook.has_run(dancer, run)
          == ((old @notebook).has_run(dancer, run)
            or (old @showing == :close_up(dancer)
              and dancer.dance.runs.has(run)
              and old @season.colony.now < run.start + run.duration <= @season.colony.now))
      }
    }
  }
  // The open page is today's, until the season is over.
  claim if not @is_in_menu and @showing is :page(index) {
    index < @notebook.pages.size
      and (@season.phase == :over
        or (@season.phase == :daytime and @notebook.pages[index].day() == @season.day()))
  }
  // Only today's pages are pinned, and only by day.
  claim @is_in_menu or every index in @pinned_pages {
    @season.phase == :daytime
      and index < @notebook.pages.size
      and @notebook.pages[index].day() == @season.day()
  }
  // The aim stays where the bees can forage.
  claim 200 <= @aim.distance <= 2000

pub fn App.new(seed: u64) -> App { App { season: season_for_show(), seed } }

fn season_for_show() -> Season {
  var season = Season.new(:orchard, 0)
  season.wait_an_hour()
  season
}

pub fn App.move_level(edit self, step: Int) {
  @chosen_level = Level.all[(Int(@chosen_level) + step).floor_mod(Level.all.size)]
}

pub fn App.start_season(edit self) {
  claim @season.level() == old @chosen_level and not @is_in_menu
  claim @notebook.pages.is_empty()

  @reset_tools()
  (@season, @notebook, @is_in_menu) = (Season.new(@chosen_level, @seed), Notebook.new(), false)
}

// A season counts only if it was finished, and a win suggests the next level.
pub fn App.leave_season(edit self) {
  claim every level: Level {
    @best_honey.get(level)
      == if old @season.phase == :over and level == old @season.level() {
        max(old @best_honey.get(level) else 0, old @season.honey())
      } else {
        old @best_honey.get(level)
      }
  }

  if @season.phase is :over {
    edit best = @best_honey.get_or_insert(@season.level(), 0)
    best = max(best, @season.honey())
    if @season.has_met_goal() and @chosen_level != Level.all.last() { @move_level(1) }
  }

  (@season, @is_in_menu, @seed) = (season_for_show(), true, @seed +% 1)
  @notebook = Notebook.new()
  @reset_tools()
}

fn App.reset_tools(edit self) {
  (@popup, @is_paused, @aim, @choice) = (none, false, Aim {}, 0)
  @clear_comb()
}

// Stops following, and puts the notebook away.
fn App.clear_comb(edit self) {
  (@showing, @pinned_pages, @was_refused_page) = (:whole_comb, [], false)
}

pub fn App.is_clock_running(self) -> Bool {
  @season.phase is :daytime and not @is_paused and @popup is none
}

pub fn App.tick(edit self) {
  @pass_time(1)
  if @is_in_menu and @season.phase is not :daytime { @season = season_for_show() }
}

pub fn App.toggle_pause(edit self) { @is_paused = not @is_paused }

pub fn App.wait_an_hour(edit self) { @pass_time(hour / daylight.tick) }

// The notebook takes down the runs that end meanwhile, and is put away at dusk.
fn App.pass_time(edit self, ticks: Size) {
  before = @season.colony.now
  @season.wait(ticks)
  if @showing is :close_up(dancer) { @notebook.record(dancer, before, @season.colony.now) }

  // This can't call clear_comb. App's claims have to hold at each call of a method, and after dusk
  // they don't until the open page and the pins are gone.
  if @season.phase is not :daytime {
    (@showing, @pinned_pages, @was_refused_page) = (:whole_comb, [], false)
  }
}

// Does nothing if that bee isn't dancing.
pub fn App.follow(edit self, bee: Size) {
  dance = @season.colony.dance_of(bee) else return
  @showing = :close_up(Dancer { bee, dance })
}

// Follows the next dancer by number.
pub fn App.follow_next(edit self) {
  first = if @showing is :close_up(current) { current.bee + 1 } else { 0 }
  for step in 0..forager_count {
    bee = (first + step) % forager_count
    if @season.colony.dance_of(bee) is not none { return @follow(bee) }
  }
}

pub fn App.step_back(edit self) { @showing = :whole_comb }

// By day, an earlier day's pages are shut away, since the hives may have moved.
fn App.can_read(self, page: Page) -> Bool {
  match @season.phase {
    :daytime => page.day() == @season.day()
    :evening => false
    :over => true
  }
}

pub fn App.has_pages(self) -> Bool { @notebook.pages.any(page => @can_read(page)) }

// It opens at the newest page by day, and at the first once the season is over.
pub fn App.toggle_notebook(edit self) {
  if @showing is :page(_) { return @step_back() }

  if @notebook.pages.find_last_where(page => @can_read(page)) is some(newest) {
    @showing = :page(if @season.phase is :over { 0 } else { newest })
  } else {
    @was_refused_page = true
  }
}

pub fn App.dismiss_refusal(edit self) { @was_refused_page = false }

// Does nothing at either end.
pub fn App.turn_page(edit self, step: Int) {
  :page(open) = @showing else return
  index = open + step
  if @notebook.pages.get(index) is some(page) and @can_read(page) { @showing = :page(index) }
}

pub fn App.toggle_pin(edit self) {
  if @season.phase is not :daytime { return }
  :page(open) = @showing else return
  if @pinned_pages.has(open) {
    @pinned_pages.retain(index => index != open)
  } else {
    @pinned_pages.push(open)
  }
}

// All that's drawn for the open page.
pub fn App.sheet(self, open: Size) -> Sheet {
  proved require @showing == :page(open)

  // The open page is as it was danced, and every other pinned page is behind it, pointing to the
  // same places by the open page's sun.
  spec runs = @notebook.pages[open].chalk().runs
  spec pages_sun = sun_at(runs.sum(run => run.start) / runs.size)
  spec behind = @pinned_pages.filter(index => index != open)
  claim result.chalk.runs == runs and result.behind.size == behind.size
  claim every i, index in behind {
    point_alike(result.behind[i].runs, pages_sun, @notebook.pages[index].chalk().runs)
  }

  // So they point to those places when they're turned from the map's sun.
  claim if @map_sun() is some(sun) {
    every i, index in behind {
      point_alike(result.behind[i].runs, sun, @notebook.pages[index].chalk().runs)
    }
  }

  page = @notebook.pages[open]
  others = @pinned_pages.filter(index => index != open)
  Sheet {
    chalk: page.chalk(),
    heading: @notebook.heading(open),
    is_pinned: @pinned_pages.has(open),
    is_marked: not @season.markers.of_page(open).is_empty(),
    behind: others.map(index => @notebook.pages[index].chalk().turned_to(page.time())),
  }
}

pub fn App.move_aim(edit self, degrees: Int, meters: Int) { @aim = @aim.moved(degrees, meters) }

// Where the aim falls on the comb's dial. It goes by the sun that the chalk was drawn under, or a
// player who matched the two would miss by as far as the sun had moved since.
pub fn App.aim_on_dial(self) -> Int {
  // Turned from the map's sun, it points where the aim does.
  claim if @map_sun() is some(sun) { (sun + result).floor_mod(360) == @aim.bearing }

  @aim.angle_from_sun(@chalk()?.time() else @season.colony.now)
}

spec fn App.map_sun(self) -> Int? { sun_for_map(@chalk(), @season.level(), @season.colony.now) }

// The chalk that's on the dial.
pub fn App.chalk(self) -> Chalk? {
  claim match @showing {
    :whole_comb => result is none
    :close_up(dancer) => result is some(chalk)
      and every run: Run { chalk.runs.has(run) == @notebook.has_run(dancer, run) }
    :page(open) => result?.runs == @notebook.pages[open].chalk().runs
  }

  match @showing {
    :whole_comb => none
    :close_up(dancer) => @notebook.chalk_of(dancer)
    :page(open) => @notebook.pages[open].chalk()
  }
}

// The page that's open, or whose dance is in close-up. That has none until one of its runs ends.
pub fn App.page_on_dial(self) -> Size? {
  match @showing {
    :whole_comb => none
    :close_up(dancer) => @notebook.page_of(dancer)
    :page(open) => open
  }
}

// A marker belongs to the page that's on the dial.
fn App.marker_source(self) -> Source? {
  claim match @showing {
    :whole_comb => result is none
    :close_up(dancer) => if result is some(source) {
      @notebook.pages[source.page].is_of(dancer)
    } else {
      every page in @notebook.pages { not page.is_of(dancer) }
    }
    :page(open) => result?.page == open
  }

  page = try @page_on_dial()
  Source { page, pollen: @notebook.pages[page].chalk().pollen }
}

// The advice line already says when the markers have run out.
pub fn App.place_marker(edit self) {
  // The marker goes where it was aimed, from where the hives stand today.
  spec aimed = (old @season).hives().toward(old @aim.bearing, old @aim.distance)
  spec source = (old self).marker_source()
  claim if old @season.phase == :daytime and old @season.markers_left() > 0 {
    @season.markers.all
      == old @season.markers.all + [Marker { place: aimed, day: @season.day(), source }]
  } else {
    @season.markers.all == old @season.markers.all
  }

  _ = @season.mark(@aim.place(@season.hives()), @marker_source())
}

pub fn App.take_back_marker(edit self) {
  // It takes the latest of today's markers, and no other.
  spec before = old @season.markers.all
  claim @season.markers.all
    == if before.any(marker => marker.outcome is :unchecked) {
      before[..before.size - 1]
    } else {
      before
    }

  _ = @season.take_back_marker()
}

pub fn App.end_day(edit self) {
  @popup = none
  @clear_comb()
  @season.end_day()
}

pub fn App.move_choice(edit self, step: Int) {
  @choice = (@choice + step).floor_mod(@season.destinations().size + 1)
}

fn App.chosen_marker(self) -> Marker? {
  if @choice == 0 { none } else { @season.destinations()[@choice - 1] }
}

pub fn App.chosen_place(self) -> Point {
  claim if @choice == 0 {
    result == @season.hives()
  } else {
    result == @season.destinations()[@choice - 1].place
  }

  @chosen_marker()?.place else @season.hives()
}

pub fn App.start_next_day(edit self) {
  claim @season.hives() == (old self).chosen_place()

  destination = @chosen_marker()
  @reset_tools()

  // allow(slow-guard): it looks through a few markers, once a day.
  @season.start_next_day(destination)
}
