pub fn app_playing(take season: Season) -> App {
  App { chosen_level: season.level(), season, is_in_menu: false, seed: 0 }
}
