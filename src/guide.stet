// The words that teach the game: the title screen's menu, and the page of help.
import extra/term_ui as ui
import ./levels { Level }
import ./palette { bright, plain, quiet }

table description(level: Level) -> Str {
  :meadow  => "Start here. A needle on the comb shows the dance for wherever you aim."
  :orchard => "No needle, so judge the angle by eye. Some flowers open for only half the day."
  :valley  => "Add the sun's bearing yourself. Two patches may have the same pollen."
  :moor    => "Wild dancers, and a sun that's mostly behind cloud. Tell it by the clock."
}

pub fn menu(chosen: Level, best_honey: Map<Level, Int>) {
  ui.label("READING THE BEES' DANCES", style: bright)
  ui.text(
    "Your hives stand in country that you've never seen. The bees have seen it. Watch them "
      + "dance, and map the flowers.",
    style: plain,
  )

  ui.column(
    () => for level in Level.all {
      best = if best_honey.get(level) is some(jars) { "best {jars} of {level.goal}" } else { "" }
      (text, style) = palette.choice_line("{level.title.pad_end(16)}{best}", level == chosen)
      ui.label(text, style: style)
    }
  )

  ui.text(description(chosen), style: plain)
  ui.text(
    "{chosen.days} days to gather {chosen.goal} jars. Runs err by up to {chosen.degrees}° and "
      + "{chosen.percent}%. A marker must be within {chosen.reach} m.",
    style: quiet,
  )
}

const lessons: List<(Text, Text)> = [
  (
    "Angle",
    "Up on the comb means toward the sun. With the sun at 120°, a run at +30 points to 150°. "
      + "The sun turns 15° an hour.",
  ),
  ("Time", "Each second of waggling is a kilometer. Each ring is one more."),
  (
    "Runs",
    "Each is a little off, so take their middle. She makes 6 for a patch that's opening, "
      + "9 in full bloom, and 4 for a fading one.",
  ),
  (
    "Pages",
    "Each dance that you follow gets a page in the notebook. Pinned pages show on the open one, "
      + "turned to its sun. A marker takes its page's color. After the season, pages show the truth.",
  ),
  (
    "Dusk",
    "The first marker on each patch earns 10 jars. Then move the hives to a marker. They "
      + "gather most beside a full bloom, and a patch that's opening today will be full tomorrow.",
  ),
]

const keys: List<(Text, Text)> = [
  ("1-6 Tab", "follow a dancer, or the next one. Esc goes back to the comb"),
  ("n [ ] k", "open or close the notebook, turn its pages, or pin one"),
  ("← → ↑ ↓", "turn the aim 3°, or move it 50 m"),
  ("a d w s", "turn the aim 15°, or move it 250 m"),
  ("Space u", "place a marker, or take back the last"),
  ("p z e", "pause, wait an hour, or end the day"),
]

pub fn help() {
  for section in [lessons, keys] {
    ui.column(() => for (topic, text) in section { help_entry(topic, text) })
  }
}

fn help_entry(topic: Str, text: Str) {
  ui.row(() => {
    ui.label(topic, style: bright, width: :fixed(9))
    ui.text(text, style: plain, width: :fill)
  })
}
