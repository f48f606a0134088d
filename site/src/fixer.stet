// The fixer searches for a way to get a planet elected, using only the controls that anyone has.
import ./election { Poll }
import ./gearing { teeth_of }
import ./machine { Length, Machine, Setting, gears }
import ./planets { Planet, planet_count }
import ./race { Race, term_ms }
import ./wording { listed }

const trial_lengths: List<Length> = [60, 85, 110, 135, 160, 190, 220, 250]

// The fixer gives up after going over every arm this many times.
const most_rounds = 4

pub data Tweak { planet: Planet, from: Setting, to: Setting }

pub type Progress = searching | found | gave_up

// A search tries the favorite's own arm first, and then one rival's after another, and keeps each
// change that helps. It can take seconds, so it goes in steps, between which the page can draw.
pub type Search {
  pub readonly favorite: Planet,
  pub readonly untouched: Race,
  pub readonly best: Race,
  pub readonly best_poll: Poll,
  arms_tried: Size = 0,
  untried: List<(Planet, Setting)> = [],
}
  claim @best_poll == @best.forecast()
  claim @best.is_heading_for(@best_poll)
  // The fixer never moves a planet, a gauge or the clock.
  claim @best.differs_only_in_settings(@untouched)
  claim every method { @favorite == old @favorite and @untouched == old @untouched }

pub spec fn Search.has_found(self) -> Bool { @best_poll.winner() == @favorite }

pub fn Search.new(race: Race, favorite: Planet) -> Search {
  claim result.favorite == favorite and result.untouched == race

  Search { favorite, untouched: race, best: race, best_poll: race.forecast() }
}

// Does about a frame's worth of work. Forecasts get quicker toward the bell, so more of them fit.
pub fn Search.work(edit self) -> Progress {
  claim if result == :found { @has_found() }

  for _ in 0..3 * term_ms / @best.ms_to_bell() {
    progress = @step()
    if progress != :searching { return progress }
  }

  :searching
}

// Makes a forecast with one more setting, and keeps that setting if it helps.
fn Search.step(edit self) -> Progress {
  claim if result == :found { @has_found() }

  if @best_poll.winner() == @favorite { return :found }
  if @untried.is_empty() and @arms_tried < most_rounds * planet_count { @take_next_arm() }
  (planet, setting) = @untried.pop() else return :gave_up

  var trial = @best
  trial.adjust(planet, setting)
  poll = trial.forecast()
  if poll.winner() == @favorite or lead(poll, @favorite) > lead(@best_poll, @favorite) {
    (@best, @best_poll) = (trial, poll)
  }

  :searching
}

fn Search.take_next_arm(edit self) {
  if @arms_tried > 0 and @arms_tried % planet_count == 0 { @scatter(@arms_tried / planet_count) }
  planet = Planet.all[(Int(@favorite) + @arms_tried) % planet_count]
  @untried = alternatives(@best.machine.setting(planet)).reversed().map(to => (planet, to))
  @arms_tried += 1
}

// Rivals who travel in a pack vote for one another, and changing one arm at a time may never part
// them. So each later round deals out the maker's own settings afresh, and gives the favorite the
// one at `seat`.
fn Search.scatter(edit self, seat: Int) {
  for planet in Planet.all {
    dealt = (Int(planet) - Int(@favorite) + seat).floor_mod(planet_count)
    @best.adjust(planet, Machine().arms[dealt].setting)
  }

  @best_poll = @best.forecast()
}

// The plan names every setting that differs between the two machines, and no other.
pub spec fn tells_all(plan: [Tweak], from: Machine, to: Machine) -> Bool {
  (every tweak in plan {
    tweak.from == from.setting(tweak.planet)
      and tweak.to == to.setting(tweak.planet)
      and tweak.from != tweak.to
  })
    and every planet: Planet {
      from.setting(planet) == to.setting(planet) or any tweak in plan { tweak.planet == planet }
    }
}

pub fn Search.plan(self) -> List<Tweak> {
  claim tells_all(result, @untouched.machine, @best.machine)

  tweaks = Planet.all.map(planet => Tweak {
    planet,
    from: @untouched.machine.setting(planet),
    to: @best.machine.setting(planet),
  })

  tweaks.filter(tweak => tweak.from != tweak.to)
}

// The settings to try, beginning with those that take the fewest changes.
fn alternatives(from: Setting) -> List<Setting> {
  var settings = List<Setting>()
  for length in trial_lengths.filter(other => other != from.length) + [from.length] {
    for gear in gears {
      for is_reversed in [false, true] { settings.push(Setting { gear, length, is_reversed }) }
    }
  }

  settings.sorted_by(to => changes(from, to).size)
}

// How far the favorite is ahead of the winner, where one vote outweighs any amount of goodwill.
fn lead(poll: Poll, favorite: Planet) -> Int {
  winner = poll.winner()
  1000 * (poll.votes_for(favorite) - poll.votes_for(winner))
    + (poll.goodwill_toward(favorite) - poll.goodwill_toward(winner))
}

fn changes(from: Setting, to: Setting) -> List<Text> {
  var phrases = List<Text>()
  if to.gear != from.gear { phrases.push("a gear of {teeth_of(to.gear)} teeth") }
  if to.length != from.length { phrases.push("an arm of {to.length} mm") }
  if to.is_reversed != from.is_reversed { phrases.push("its wheel reversed") }
  phrases
}

pub fn Tweak.sentence(self) -> Text { "{@planet.title} now has {listed(changes(@from, @to))}." }
