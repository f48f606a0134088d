// Keeps the real planets' tags in step with the orrery, and lettered to suit the sheet.
import browser
import page
import ./lettering { font_size_for, font_sizes }
import ./session
import ./tags { Tags }
import ./tubes

pub var tags = Tags(F64(font_sizes[0]), headroom: tubes.headroom)

// Call this each time that the orrery has run, which must be no further than the next beat.
pub fn follow(ms: Int) { @tags.follow(session.orrery, ms) }

pub fn letter_afresh(font_size: F64) {
  @tags = Tags(font_size, headroom: tubes.headroom)
  @tags.settle(session.orrery.places(), session.orrery.ruler)
}

// The whole sheet just fits its frame, which keeps its size through a zoom.
task letter_to_fit {
  await page.watch_rect(".zoomable-frame", found => {
    frame = found else return
    size = F64(font_size_for(min(frame.width, frame.height).floor().to_int_clamped(), is_phone()))
    if size != @tags.font_size { letter_afresh(size) }
  })
}

// sheet.css decides this, so that the names and the lines change together.
fn is_phone() -> Bool {
  sheet = document.query_selector(".drawing") else panic("the sheet is always on the page")
  window.get_computed_style(sheet).get_property_value("--is-phone") != ""
}
