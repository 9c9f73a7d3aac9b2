// The player's notebook, which has a page for each dance that was watched this season.
import ./chalk { Chalk }
import ./dance { Run }
import ./dancer { Dancer }
import ./daylight { Millis, sun_at }
import ./flowers { Day }
import ./geometry { Angle, Meters, Point, turn_between }
import ./season { Season }

// The dance is private, since it knows where the patch is.
pub type Page { dancer: Dancer, runs: List<Run> }

pub fn Page.day(self) -> Day { @dancer.dance.visit.day }

pub fn Page.chalk(self) -> Chalk {
  claim result.runs == @runs

  @dancer.chalk(@runs)
}

// The page's sun is the sun at this time.
pub fn Page.time(self) -> Millis { @chalk().time() else panic("a page has a run") }

// The pages are in the order that they were begun.
pub type Notebook { pub readonly pages: List<Page> = [] }
  // No dance has two pages, and no page is blank or has a run twice.
  claim every i in 0..@pages.size {
    every j in 0..i { @pages[i].dancer != @pages[j].dancer }
  }
  claim every page in @pages { is_tidy(page) }

// Its runs are some of its dance's, in order.
spec fn is_tidy(page: Page) -> Bool {
  not page.runs.is_empty()
    and (every run in page.runs { page.dancer.dance.runs.has(run) })
    and are_in_order(page.runs)
}

spec fn are_in_order(runs: [Run]) -> Bool {
  every i in 0..runs.size {
    every j in 0..i { runs[j].start < runs[i].start }
  }
}

proof fn dance_is_in_order(runs: [Run]) {
  require every i in 1..runs.size { runs[i - 1].start < runs[i].start }
  claim are_in_order(runs)

  if runs.size > 1 { dance_is_in_order(runs[..runs.size - 1]) }
}

pub spec fn Page.is_of(self, dancer: Dancer) -> Bool { @dancer == dancer }

pub spec fn Notebook.has_run(self, dancer: Dancer, run: Run) -> Bool {
  any page in @pages { page.is_of(dancer) and page.runs.has(run) }
}

pub fn Notebook.new() -> Notebook {
  claim result.pages.is_empty()

  Notebook {}
}

pub fn Notebook.page_of(self, dancer: Dancer) -> Size? {
  @pages.find_where(page => page.dancer == dancer)
}

// This has no runs if the dance has no page yet.
pub fn Notebook.chalk_of(self, dancer: Dancer) -> Chalk {
  claim every run: Run { result.runs.has(run) == @has_run(dancer, run) }

  if @page_of(dancer) is some(index) { @pages[index].chalk() } else { dancer.chalk([]) }
}

// Pages are numbered from 1 each day, as in "page 2 of 3".
pub fn Notebook.heading(self, index: Size) -> Text {
  day = @pages[index].day()
  number = @pages[..=index].count(page => page.day() == day)
  "page {number} of {@pages.count(page => page.day() == day)}"
}

// Writes down the runs of this dance that ended after one time, up to another.
pub fn Notebook.record(edit self, dancer: Dancer, after: Millis, until: Millis) {
  claim every other: Dancer {
    every run: Run {
      @has_run(other, run)
        == ((old self).has_run(other, run)
          or (other == dancer
            and dancer.dance.runs.has(run)
            and after < run.start + run.duration <= until))
    }
  }

  // A page keeps its place, so a marker or a pin stays with its dance.
  claim @pages.size >= old @pages.size
    and every i, page in old @pages { @pages[i].dancer == page.dancer }

  proof dance_is_in_order(dancer.dance.runs)
  ended = dancer.dance.runs.filter(run => after < run.end() <= until)
  if ended.is_empty() { return }

  if @page_of(dancer) is some(index) {
    edit page = @pages[index]
    page.runs = dancer.dance.runs.filter(run => page.runs.has(run) or ended.has(run))
  } else {
    @pages.push(Page { dancer, runs: ended })
  }
}

// The truth about a page. `miss` is how far the nearest of its own markers was from the patch.
pub data Answer { day: Day, hives: Point, patch: Point, sun: Angle, miss: Meters? }

pub fn Answer.bearing(self) -> Angle { @hives.bearing_to(@patch) }
pub fn Answer.distance(self) -> Meters { @hives.distance_to(@patch) }

// The angle of a perfect run, by the page's sun.
pub fn Answer.angle(self) -> Int { turn_between(@sun, @bearing()) }

// This is the only way to a page's patch.
pub fn Notebook.answer(self, index: Size, season: Season) -> Answer {
  proved require season.phase == :over

  page = @pages[index]
  patch = page.dancer.dance.visit.patch.place
  Answer {
    day: page.day(),
    hives: page.dancer.dance.hives,
    patch,
    sun: sun_at(page.time()),
    miss: season.markers.of_page(index).map(marker => marker.place.distance_to(patch)).min(),
  }
}
