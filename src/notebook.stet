// The player's notebook, which has a page for each dance that was watched this season.
import ./chalk { Chalk }
import ./dance { Run }
import ./daylight { Millis, sun_at }
import ./flowers { Day }
import ./geometry { Angle, Meters, Point, turn_between }
import ./season { Season }
import ./tracing { Tracing }

// The dance is private, since it knows where the patch is.
pub type Page { tracing: Tracing, runs: List<Run> }

pub fn Page.day(self) -> Day { @tracing.dance.visit.day }
pub fn Page.chalk(self) -> Chalk { @tracing.chalk(@runs) }

// The page's sun is the sun at this time.
pub fn Page.time(self) -> Millis { @chalk().time() else panic("a page has a run") }

// The pages are in the order that they were begun.
pub type Notebook { pub readonly pages: List<Page> = [] }

pub fn Notebook.new() -> Notebook { Notebook {} }

pub fn Notebook.page_of(self, tracing: Tracing) -> Size? {
  @pages.find_where(page => page.tracing == tracing)
}

// This has no runs if the dance has no page yet.
pub fn Notebook.chalk_of(self, tracing: Tracing) -> Chalk {
  if @page_of(tracing) is some(index) { @pages[index].chalk() } else { tracing.chalk([]) }
}

// Pages are numbered from 1 each day, as in "page 2 of 3".
pub fn Notebook.heading(self, index: Size) -> Text {
  day = @pages[index].day()
  number = @pages[..=index].count(page => page.day() == day)
  "page {number} of {@pages.count(page => page.day() == day)}"
}

// Writes down the runs of this dance that ended after one time, up to another.
pub fn Notebook.record(edit self, tracing: Tracing, after: Millis, until: Millis) {
  ended = tracing.dance.runs.filter(run => after < run.end() <= until)
  if ended.is_empty() { return }

  if @page_of(tracing) is some(index) {
    edit page = @pages[index]
    page.runs = tracing.dance.runs.filter(run => page.runs.has(run) or ended.has(run))
  } else {
    @pages.push(Page { tracing, runs: ended })
  }
}

// The truth about a page. `miss` is how far the nearest of its own markers was from the patch.
pub data Answer { day: Day, hives: Point, patch: Point, sun: Angle, miss: Meters? }

pub fn Answer.bearing(self) -> Angle { @hives.bearing_to(@patch) }
pub fn Answer.distance(self) -> Meters { @hives.distance_to(@patch) }

// The angle of a perfect run, by the page's sun.
pub fn Answer.angle(self) -> Int { turn_between(@sun, @bearing()) }

// This is the only way to a page's patch.
pub fn Notebook.answer(self, index: Size, season: Season) -> Answer {
  proved require season.phase == :over

  page = @pages[index]
  patch = page.tracing.dance.visit.patch.place
  Answer {
    day: page.day(),
    hives: page.tracing.dance.hives,
    patch,
    sun: sun_at(page.time()),
    miss: season.markers.of_page(index).map(marker => marker.place.distance_to(patch)).min(),
  }
}
