// The page's state, and the clock that drives it.
import ./chronicle { Chronicle }
import ./machine { Machine }
import ./orrery { Orrery }

// The page opens late in the old Sun's reign, so that the first election isn't long in coming.
const opening_ms = 25_000

// A hidden tab gets no frames, so a long gap between two counts as a short one.
const longest_frame_ms = 250

pub var orrery = Orrery(Machine())
pub var chronicle = Chronicle()

pub live poll = @orrery.race.gauges.poll()
pub live seconds_to_bell = @orrery.race.ms_to_bell().ceil_div(1000)

task open_late { advance(opening_ms) }

task keep_time {
  var last_frame = await next_frame_ms()
  loop {
    now = await next_frame_ms()
    advance(min(now - last_frame, longest_frame_ms))
    last_frame = now
  }
}

fn next_frame_ms() -> Int { (await Window.next_frame()).round().to_int_clamped() }

fn advance(ms: Int) { @chronicle.follow(edit @orrery, ms) }
