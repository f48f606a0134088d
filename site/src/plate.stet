// A reign's flower as a file that stands by itself, to print or to send to a friend.
import browser
import markup
import ./chronicle { Reign }
import ./drafting { rays, ticks }
import ./planets { Planet }
import ./wash

pub fn download(reign: Reign) {
  Files.download(File([engraving(reign).text()], "election-for-the-sun-{reign.number + 1}.svg"))
}

pub fn engraving(reign: Reign) -> Html {
  scale = 450.0 / max(reign.flower.radius_mm, 100.0)
  var washes = List<Html>(), lines = List<Html>()
  for pen in Planet.all {
    trail = reign.flower.trail(pen)
    washes.push("<polygon fill='{pen.color}' points='{wash.outline(trail)}'/>")
    lines.push("<polyline stroke='{pen.color}' points='{trail.points}'/>")
  }

  """
    <svg xmlns="http://www.w3.org/2000/svg" viewBox="-540 -540 1080 1200" fill="none">
      <rect x="-540" y="-540" width="1080" height="1200" fill="#0e2f5c"/>
      <rect x="-520" y="-520" width="1040" height="1160" stroke="#a9c6ec"/>
      <circle r="480" stroke="#5f87bd"/>
      <path d="{ticks(120, 472.0, 480.0)}" stroke="#5f87bd"/>
      <g transform="scale({scale})" stroke-width="{1.6 / scale}" stroke-linejoin="round"
        fill-opacity="{wash.opacity}">{washes}{lines}</g>
      <path d="{rays(12, 14.0, 34.0)}" stroke="#ffd36b"/>
      <circle r="10" fill="{reign.color()}"/>
      <g fill="#eaf3ff" text-anchor="middle" font-family="Palatino, Georgia, serif">
        <text y="545" font-size="34" font-style="italic">“{reign.promise}”</text>
        <text y="595" font-size="21">{reign.figure_title()}. {reign.mandate}.</text>
      </g>
    </svg>
    """
}
