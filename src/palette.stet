// The game's colors. It paints its own dark background, whatever the terminal's theme.
import extra/tui { Color, Style }
import ./flowers { Flower }

pub const night: Color = :rgb(20, 16, 10)
pub const cream: Color = :rgb(240, 228, 200)
pub const gold: Color = :rgb(255, 196, 48)
pub const sky: Color = :rgb(90, 215, 255)

pub const plain = Style { color: cream, background: night }
pub const quiet = Style { color: :rgb(160, 145, 115), background: night }
pub const bright = Style { color: gold, background: night, bold: true }

// For text on a drawing, which keeps the background there.
pub const caption = Style { color: cream }
pub const faint = Style { color: :rgb(175, 160, 130) }
pub const sunlit = Style { color: gold, bold: true }

// How a line looks in a list to choose from, where one is picked out.
pub fn choice_line(text: Str, is_chosen: Bool) -> (Text, Style) {
  if is_chosen {
    ("▸ {text}", Style { ..plain, color: sky, bold: true })
  } else {
    ("  {text}", quiet)
  }
}

pub table color_of(flower: Flower) -> Color {
  :clover    => :rgb(255, 140, 190)
  :mustard   => :rgb(240, 240, 70)
  :borage    => :rgb(100, 160, 255)
  :lavender  => :rgb(195, 150, 255)
  :marigold  => :rgb(255, 145, 40)
  :lime      => :rgb(140, 230, 100)
  :poppy     => :rgb(255, 85, 75)
  :buckwheat => :rgb(245, 245, 235)
  :primrose  => :rgb(150, 240, 215)
}
