// How large the names are lettered, in millimeters on the sheet.
import ./geometry { half_width }

// There are only a few, so that the names are seldom laid out afresh while a window is resized.
pub const font_sizes: List<Int> = [15, 18, 22, 27, 34, 41, 54]

// On a phone, this comes to about 12 pixels.
const phone_size = 34

const least_pixels = 9
const sheet_mm = (2.0 * half_width).to_int_clamped()

// The smallest size that can be read on a sheet that's so many pixels across.
pub fn font_size_for(sheet_pixels: Int, is_phone: Bool) -> Int {
  // The largest size, 54 mm of the sheet's 1,090, comes to 9 pixels once the sheet has 182.
  claim sheet_pixels < 182 or result * sheet_pixels >= 9 * 1090

  for size in font_sizes {
    if size * sheet_pixels >= least_pixels * sheet_mm and (size >= phone_size or not is_phone) {
      return size
    }
  }

  font_sizes[font_sizes.size - 1]
}
