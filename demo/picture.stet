// Draws a release as SVG. It shows the true places, so it's as private as the report.

import geomask { Entry, Outline, Polygon, Site }
import markup
import ./valley { Valley }

const height = 4000

fn path(outline: Outline) -> Text {
  corners = outline.map(corner => "{corner.x} {height - corner.y}").join(" ")
  "M{corners}Z"
}

fn area(polygon: Polygon, fill: Str) -> Html {
  lines = path(polygon.outline) + polygon.holes.map(hole => path(hole)).join("")
  "<path d='{lines}' fill='{fill}' fill-rule='evenodd' stroke='#7b8570' stroke-width='8'/>"
}

fn mark(site: Site, entry: Entry) -> Html {
  (x, y) = (site.place.x, height - site.place.y)
  :released(hiding) = entry.outcome
    else return "<circle cx='{x}' cy='{y}' r='30' fill='none' stroke='#222' stroke-width='14'/>"

  (to_x, to_y) = (hiding.position.x, height - hiding.position.y)
  (inner, outer) = (hiding.ring.inner, hiding.ring.outer)
  """
    <circle cx='{x}' cy='{y}' r='{(inner + outer) / 2}' fill='none' stroke='#e08a1e' stroke-opacity='0.25' stroke-width='{outer - inner}'/>
    <line x1='{x}' y1='{y}' x2='{to_x}' y2='{to_y}' stroke='#222' stroke-width='7'/>
    <circle cx='{x}' cy='{y}' r='18' fill='#222'/>
    <circle cx='{to_x}' cy='{to_y}' r='24' fill='#c8281e'/>
    """
}

pub fn draw(land: Valley, report: [Entry]) -> Html {
  var layers = land.parishes.flat_map(parish => parish.parts.map(part => area(part, "#eef2e2")))
  for lake in land.lakes { layers.push(area(lake, "#aed3ea")) }
  for home in land.homes {
    layers.push("<circle cx='{home.x}' cy='{height - home.y}' r='9' fill='#8f9688'/>")
  }

  for i, site in land.respondents { layers.push(mark(site, report[i])) }
  """
    <svg xmlns='http://www.w3.org/2000/svg' viewBox='0 0 6000 4200' font-family='sans-serif' font-size='85'>
    <rect width='6000' height='4200' fill='white'/>{layers}
    <text x='100' y='4110'>Private. Black: true place. Red: released position. Orange: ring. Hollow: withheld. Gray: other homes.</text>
    </svg>
    """
}
