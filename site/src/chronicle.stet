// The reigns so far, each with its own flower and its caption.
import ./election { Poll }
import ./flower { Flower }
import ./orrery { Orrery, procession_ms }
import ./planets { Planet }
import ./promises
import ./race { term_ms }
import ./verdict { margin }

// `count` is the board that elected the ruler. Reign 0 is the old Sun's, which has neither.
pub data Reign {
  key number: Int,
  ruler: Planet?,
  promise: Text,
  mandate: Text,
  count: Poll? = none,
  flower: Flower = Flower(),
}

pub fn Reign.ruler_name(self) -> Str { @ruler?.title else "The Old Sun" }

pub fn Reign.color(self) -> Literal { @ruler?.color else "#ffd36b" }

pub fn Reign.figure_title(self) -> Text { "Fig. {@number + 1} · {@ruler_name()}" }

spec fn Reign.is_borne_out(self) -> Bool {
  if @count is some(poll) { @ruler == some(poll.winner()) } else { @ruler is none }
}

pub type Chronicle { pub readonly past: List<Frozen<Reign>> = [], pub readonly current: Reign }
  // No reign is missing from the record.
  claim @current.number == @past.size
  claim every i, reign in @past { reign.number == i }
  // Nobody is captioned with another's promise.
  claim promises.is_made_by(@current.promise, @current.ruler)
  claim every reign in @past { promises.is_made_by(reign.promise, reign.ruler) }
  // Every elected reign has a count, and no count shows anyone but its own ruler winning.
  claim @current.is_borne_out()
  claim every reign in @past { reign.is_borne_out() }

pub fn Chronicle.new() -> Chronicle {
  Chronicle {
    current: Reign { number: 0, ruler: none, promise: promises.farewell, mandate: "Never elected" },
  }
}

// The ruler, promise, mandate and count of a reign, whether or not it's over.
pub spec fn Chronicle.caption(self, number: Int) -> (Planet?, Text, Text, Poll?) {
  require 0 <= number <= @past.size

  if number == @past.size {
    return (@current.ruler, @current.promise, @current.mandate, @current.count)
  }

  (@past[number].ruler, @past[number].promise, @past[number].mandate, @past[number].count)
}

// Either the reign with this number is still heading for that poll, or its winner came next and has
// it as its count.
pub spec fn Chronicle.bears_out(self, poll: Poll, number: Size, orrery: Orrery) -> Bool {
  if @past.size > number {
    @caption(number + 1).0 == some(poll.winner()) and @caption(number + 1).3 == some(poll)
  } else {
    orrery.race.is_heading_for(poll)
  }
}

// Runs the orrery for some time, and records all that it draws and everyone it elects.
pub fn Chronicle.follow(edit self, edit orrery: Orrery, ms: Int) {
  spec ms_since_bell = old orrery.race.elapsed_ms + max(ms, 0)

  // The ruler in the caption is the one that's pinned.
  claim if old @current.ruler == old orrery.ruler { @current.ruler == orrery.ruler }

  // No time is lost, and each bell adds just one reign, even if the ruler wins again.
  claim orrery.race.elapsed_ms == ms_since_bell % term_ms
  claim @past.size == old @past.size + ms_since_bell / term_ms

  // The next reign goes to whoever was forecast to win.
  claim every poll: Poll {
    if (old orrery).race.is_heading_for(poll) { @bears_out(poll, old @past.size, orrery) }
  }

  // History isn't rewritten.
  claim every i, reign in old @past { identical(@past[i], reign) }
  claim @caption(old @past.size) == old @caption(@past.size)

  // A new reign has clean paper, until its ruler has been carried to the middle.
  claim if @past.size > old @past.size and orrery.race.elapsed_ms < procession_ms {
    @current.flower.is_blank()
  }

  // However many bells strike, the arms just go on as they were set.
  claim orrery.race.machine.has_run(old orrery.race.machine, max(ms, 0))

  claim every start: Orrery {
    if (old orrery).follows_from(start) and ms_since_bell < term_ms { orrery.follows_from(start) }
  }

  var left = ms
  while left >= orrery.race.ms_to_beat() {
    invariant left == ms or 0 <= left < ms
    invariant (@past.size - old @past.size) * term_ms + orrery.race.elapsed_ms + max(left, 0)
      == ms_since_bell
    invariant if @past.size > old @past.size and orrery.race.elapsed_ms < procession_ms {
      @current.flower.is_blank()
    }

    invariant orrery.race.machine.has_run(old orrery.race.machine, ms - left)

    left -= orrery.race.ms_to_beat()
    bell = orrery.run(orrery.race.ms_to_beat())

    // The pens are down for just one cycle, which ends at the stroke of the bell. So they wait out
    // the procession's time even if the ruler has no way to go, or their lines would overrun.
    if bell is not none or orrery.race.elapsed_ms >= procession_ms { @trace(orrery) }
    if bell is some(poll) { @inaugurate(poll) }
  }

  // This stops short of a beat, so it can't reach the bell.
  if left > 0 { _ = orrery.run(left) }
}

fn Chronicle.trace(edit self, orrery: Orrery) {
  for pen in Planet.all {
    if some(pen) != @current.ruler { @current.flower.draw_to(pen, orrery.place(pen)) }
  }
}

fn Chronicle.inaugurate(edit self, poll: Poll) {
  winner = poll.winner()
  next = Reign {
    number: @current.number + 1,
    ruler: winner,
    promise: promises.promise(winner, @terms_won(winner)),
    mandate: "Elected {margin(poll)}",
    count: poll,
  }

  @past.push(Frozen.of(replace(edit @current, next)))
}

pub fn Chronicle.terms_won(self, planet: Planet) -> Int {
  earlier = @past.count(reign => reign.ruler == some(planet))
  if @current.ruler == some(planet) { earlier + 1 } else { earlier }
}
