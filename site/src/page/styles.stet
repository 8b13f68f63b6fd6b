// Colors in the form that a style or an SVG attribute takes.
import colors
import ../paint/color { Color }

pub fn css_color(color: Color) -> colors.Color { colors.rgb(color.red, color.green, color.blue) }
