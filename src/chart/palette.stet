// What the chart's colors mean. Whatever draws one of these takes its color from here, and so does
// the legend.
import ../bottlenecks { Bottleneck }
import ./svg { Color }

pub table color_of(bottleneck: Bottleneck) -> Color {
  :drive     => :blue
  :unpacking => :green
  :buffer    => :amber
}

// What the player sees.
pub table Sight  | color: Color | label: Str {
  play           | :light_gray  | "play"
  brief_stalls   | :pink        | "brief stalls"
  stall          | :red         | "stall"
  loading_screen | :ink         | "loading screen"
}

// A shortfall is paler than a stall, so that a stall shows on top of one.
pub const shortfall_color: Color = :red
pub const shortfall_opacity = 0.45
