// The beekeeper's words at dusk, and at the end of the season.
import extra/term_ui as ui
import extra/tui { Style }
import ./country { max_later_scatter }
import ./geometry { Point, compass_name, kilometers, signed }
import ./markers { Marker, finders_reward }
import ./notebook { Answer }
import ./palette { bright, plain, quiet }
import ./season { Season }

pub fn days_results(season: Season) {
  ui.label("Dusk on day {season.day()}", style: bright)
  for marker in season.todays_markers() { marker_result(marker) }
  if season.todays_markers().is_empty() { ui.label("You placed no markers.", style: quiet) }

  harvest = season.harvests.last() else panic("a day has ended")
  entry("⌂ the hives gathered", "+{harvest.jars}", plain)
}

fn marker_result(marker: Marker) {
  match marker.outcome {
    :found(patch) => {
      bloom = patch.bloom_on(marker.day) else panic("a find is in bloom")
      entry(
        "✿ {patch.flower.name}, {bloom.title}, {marker.place.distance_to(patch.place)} m off",
        "+{finders_reward}",
        Style { ..plain, color: palette.color_of(patch.flower) },
      )
    }
    :already_found(patch) => entry("✿ {patch.flower.name}, found already", "0", quiet)
    :near_miss => entry("× nothing, but flowers are close", "0", quiet)
    :bare => entry("× nothing but grass", "0", quiet)
    :unchecked => panic("markers are checked at dusk")
  }
}

// The first choice is to stay, and the rest are the season's destinations.
pub fn choices(season: Season, chosen: Size) {
  ui.text(
    "New flowers will open within {kilometers(max_later_scatter)} of a spot "
      + "{way_to(season.hives(), season.next_bloom())}. "
      + "Where should the hives go? Your finds would give tomorrow:",
    style: plain,
  )

  choice(season, "stay here", season.hives(), chosen == 0)
  for index, marker in season.destinations() {
    choice(season, destination_name(season.hives(), marker), marker.place, chosen == index + 1)
  }
}

fn destination_name(hives: Point, marker: Marker) -> Text {
  what = match marker.outcome {
    :found(patch) | :already_found(patch) => patch.flower.name
    :near_miss => "close miss"
    :bare | :unchecked => "grass"
  }

  "{what}, {way_to(hives, marker.place)}"
}

fn way_to(hives: Point, place: Point) -> Text {
  "{kilometers(hives.distance_to(place))} {compass_name(hives.bearing_to(place))}"
}

fn choice(season: Season, name: Str, place: Point, is_chosen: Bool) {
  (text, style) = palette.choice_line(name, is_chosen)
  entry(text, season.forecast(place).with_noun("jar", "jars"), style)
}

pub fn verdict(season: Season) {
  (level, missed) = (season.level(), season.missed_patches().size)
  found = season.markers.find_count()
  ui.label(if season.has_met_goal() { "A good season!" } else { "A lean season" }, style: bright)
  entry("{found} of {found + missed} patches found", "{season.markers.reward()}", plain)
  for index, harvest in season.harvests {
    entry("gathered on day {index + 1}", "{harvest.jars}", plain)
  }

  entry("jars, for a goal of {level.goal}", "{season.honey()}", bright)
}

pub fn answer(truth: Answer) {
  ui.label(
    "day {truth.day}: the patch was at {truth.bearing()}°, {truth.distance()} m",
    style: plain,
  )
  ui.label("perfect run {signed(truth.angle())}, with the sun at {truth.sun}°", style: Style {
    ..plain,
    color: palette.sky,
  })

  ui.label(truth.miss.map(meters => "marker {meters} m off") else "no marker", style: plain)
}

fn entry(what: Str, amount: Str, style: Style) {
  ui.row(gap: 1, () => {
    ui.label(what, style: style, width: :fill)
    ui.label(amount, style: style)
  })
}
