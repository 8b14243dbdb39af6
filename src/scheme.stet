// How the map makes up for a terminal that has few colors, or none.
import colors { ColorSupport }

// The defaults are for 256 colors or more.
pub data Scheme {
  has_dusk: Bool = true,
  pales_gray_tags: Bool = false,
  dims_true_lines: Bool = true,
  underlines_chosen_in_log: Bool = false,
  underlines_chosen_in_debrief: Bool = false,
}

pub fn Scheme.new(depth: ColorSupport) -> Scheme {
  match depth {
    :true_color | :ansi256 => Scheme {}
    :ansi16 => Scheme {
      // There are no darker shades, so one ground would fade into another's color.
      has_dusk: false,
      // A gray line's ink is the cliffs' background.
      pales_gray_tags: true,
      // A dimmer green would be that of the trees.
      dims_true_lines: false,
      // A true line or a stray is no brighter for being chosen.
      underlines_chosen_in_debrief: true,
    }
    // Neither the log's band nor a brighter ink would show.
    :no_color | :plain => Scheme {
      underlines_chosen_in_log: true,
      underlines_chosen_in_debrief: true,
    }
  }
}
