// One cell of the picture, and how it looks on each kind of terminal.
import colors { ColorSupport }
import extra/tui { Style }
import ./scenery { Rgb, rgb }

pub type Surface = water | land | deck

// What a note puts behind a cell. `basic_color` is for a terminal with 16 colors.
pub table Highlight | color: Rgb      | basic_color: tui.Color {
  line              | rgb(84, 24, 96) | :magenta
  pin               | rgb(150, 96, 0) | :yellow
  true_pin          | rgb(0, 140, 0)  | :green
  stray_pin         | rgb(200, 0, 0)  | :red
}

// A cell shows its dots if it has any, and otherwise its glyph. `height` is its tallest crest's,
// and `boat` is the one that it shows, or shows part of. `has_hidden_crest` is whether it would
// have more dots without the filter.
pub data Cell {
  glyph: Char,
  dots: u8 = 0,
  height: F64 = 0.0,
  has_hidden_crest: Bool = false,
  color: Rgb,
  background: Rgb,
  surface: Surface,
  is_symbol: Bool = false,
  boat: Size? = none,
  highlight: Highlight? = none,
  is_dull: Bool = false,
  is_reversed: Bool = false,
}

pub fn Cell.character(self) -> Char {
  if @dots == 0 { return @glyph }
  Char.of(0x2800 + u32(@dots)) else panic("every braille pattern is a character")
}

pub fn Cell.style(self, palette: ColorSupport) -> Style {
  has_colors = palette is not :no_color | :plain
  style = Style {
    color: @color.color(),
    background: @backdrop(palette),
    bold: @is_symbol and not @is_dull,
    dim: @is_dull and not has_colors,
    reverse: @is_reversed,
  }

  highlight = @highlight else return style
  if highlight is :line and (@surface is :deck or not has_colors) {
    return Style { ..style, underline: true }
  }

  if not has_colors { return Style { ..style, reverse: true } }
  if palette is not :ansi16 {
    return Style { ..style, background: highlight.color.color() }
  }

  // Among 16 colors the deck and the boats' names are red too, so there a stray is bright red.
  is_red = highlight is :stray_pin and (@surface is :deck or @is_symbol)
  Style { ..style, background: if is_red { :numbered(9) } else { highlight.basic_color } }
}

// With fewer colors the water is flat. Its nearest shades would be gray among 256, and among 16
// they'd be the same as a crest's.
fn Cell.backdrop(self, palette: ColorSupport) -> tui.Color {
  match palette {
    :ansi256 if @surface is :water => :numbered(17)
    :ansi16 if @surface is :water => :black
    else => @background.color()
  }
}
