// An arrow on the sheet from each voter to its choice.
import ./election { Poll }
import ./geometry { Point, mm_between, to_mm }
import ./planets { Planet }

const barb_mm = 17.0

pub view Ballots(poll: Poll, places: [Point]) {
  for voter in Planet.all {
    choice = poll.vote(voter) else continue
    path = arrow(places[Int(voter)], voter.radius, places[Int(choice)], choice.radius + 5.0)
    <g class="ballot" data-from={voter.name} data-to={choice.name}>
      <path class="halo" d={path}/>
      <path class="arrow" d={path} stroke={voter.color}/>
    </g>
  }
}

// An arrow between the rims of two circles. It bows to its left, so that two who back each other
// have one each, and becomes a loop where there's no room between them.
fn arrow(from: Point, from_radius: F64, to: Point, to_radius: F64) -> Text {
  span = mm_between(from, to)
  heading = F64(to.y - from.y).atan2(F64(to.x - from.x)).to_degrees()
  bow = max(115.0 - 0.8 * span, 18.0)
  handle = max(span / 4.0, 55.0 - span / 4.0)
  (leaving, arriving) = (heading - bow, heading + 180.0 + bow)
  (tail, tip) = (from.moved(from_radius, leaving), to.moved(to_radius, arriving))
  shaft =
    "M{at(tail)} C{at(tail.moved(handle, leaving))} {at(tip.moved(handle, arriving))} {at(tip)}"
  barbs = [-28.0, 28.0].map(turn => "M{at(tip.moved(barb_mm, arriving + turn))} L{at(tip)}")
  "{shaft} {barbs.join(" ")}"
}

fn at(place: Point) -> Text { "{to_mm(place.x)} {to_mm(place.y)}" }
