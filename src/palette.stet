// With only 16 colors, two shades of one hue come out alike. So whatever is drawn in a shade of its
// own background needs another style there.
import colors { ColorSupport }
import extra/tui { Style }

pub port Palette {
  support() -> ColorSupport
}

pub data Fixed { supported: ColorSupport }

pub Fixed is Palette {
  fn support(self) -> ColorSupport { @supported }
}

default Palette = Fixed { supported: :true_color }

pub fn pick(shaded: Style, in_16_colors: Style) -> Style {
  if Palette.support() is :ansi16 { in_16_colors } else { shaded }
}
