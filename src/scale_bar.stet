// The scale bar, in the bottom left corner of the map.
import vectors { vec2 }
import ./canvas { Canvas, margin }
import ./geometry { Spot }
import ./label { Label }
import ./plane { Box }
import ./svg { number, pair }

// A bar of 1, 2 or 5 times a power of ten millimetres.
pub data ScaleBar { left: Spot, pixels: F64, label: Label }

pub fn ScaleBar.new(canvas: Canvas) -> ScaleBar {
  most = 140.0 / canvas.scale
  power = (10.0).pow(most.log10().floor())
  length = power * if most >= 5.0 * power { 5.0 } else if most >= 2.0 * power { 2.0 } else { 1.0 }
  left = vec2(margin + 18.0, canvas.map_bottom() - 16.0)
  pixels = length * canvas.scale
  words = "{(length / 1000.0).to_fixed(6).without_trailing_zeros()} m"
  ScaleBar { left, pixels, label: Label.new(left + vec2(pixels / 2.0, -6.0), words) }
}

// Round the bar and its label.
pub fn ScaleBar.box(self) -> Box {
  Box.around([@left, @left + vec2(@pixels, 6.0), @label.box().low, @label.box().high])
}

pub fn ScaleBar.svg(self, colour: Str) -> Text {
  "<path d=\"M{pair(@left)}v5h{number(@pixels)}v-5\" fill=\"none\" stroke=\"{colour}\" stroke-width=\"2\"/>\n"
    + @label.svg()
}
