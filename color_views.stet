// Shows where the dye and the flags are, in color.

part of twoenergy

// Red, green, blue and alpha for each pixel, row by row from the top left, as a canvas takes them.
pub data ColorImage { width: Size, height: Size, pixels: List<u8> }

// Draws the dye in a color, over the view with the dye removed. `window` sets that view's contrast,
// and `dye_window` the shares of dye over which the color goes from clear to solid. Flagged pixels
// are tinted blue.
pub fn Maps.dye_overlay(
  self,
  window: Window,
  dye_window: Window,
  color: DyeColor = orange,
) -> ColorImage {
  claim terminates
  claim result.width == @shape().width and result.height == @shape().height
  claim result.pixels.size == 4 * @flags.size
  claim every i, is_flagged in @flags {
    gray = window.gray(@without_dye.values[i])
    if is_flagged {
      is_marked(result.pixels, i, gray)
    } else {
      is_tinted(result.pixels, i, gray, color.to_color(), dye_window.gray(@dye.values[i]))
    }
  }

  // Where there's no dye to show, it's the gray view.
  claim every i, is_flagged in @flags {
    if not is_flagged and @dye.values[i] <= dye_window.black {
      every channel in 0..3 {
        result.pixels[4 * i + channel] == window.gray(@without_dye.values[i])
      }
    }
  }

  dye_layer = DyeLayer { color: color.to_color(), ramp: Ramp(dye_window) }
  @draw(Palette { ramp: Ramp(window), dye_layer })
}

// Draws the view with the dye removed, with its flagged pixels tinted blue as in the overlay. They
// keep their readings, so dye that's stronger than its reference would otherwise look like bone.
pub fn Maps.dye_free_view(self, window: Window) -> ColorImage {
  claim terminates
  claim result.width == @shape().width and result.height == @shape().height
  claim result.pixels.size == 4 * @flags.size
  claim every i, is_flagged in @flags {
    gray = window.gray(@without_dye.values[i])
    if is_flagged {
      is_marked(result.pixels, i, gray)
    } else {
      has_color(result.pixels, i, Color { red: gray, green: gray, blue: gray })
    }
  }

  // A pixel is gray exactly when it isn't flagged.
  claim every i, is_flagged in @flags { is_flagged == (color_at(result.pixels, i).chroma() > 0) }

  @draw(Palette { ramp: Ramp(window), dye_layer: none })
}
