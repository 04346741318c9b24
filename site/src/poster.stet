// The ribbon picture as an SVG file to keep, with the furniture sketched in and a caption.
import markup
import ./easel { Picture }
import ./figures { Figure }
import ./geometry { Area }
import ./inks { Inks }
import ./ribbon { Swatch }
import ./room

const margin = 400
const caption_height = 700
const width = room.floor.width() + 2 * margin
const height = room.floor.height() + 2 * margin + caption_height

pub fn draw(picture: Picture, colors: Inks) -> Text {
  claim never panics
  claim terminates

  swatches = picture.lines.flat_map(drawn => drawn.dry.map(swatch => draw_swatch(swatch, colors)))
  outlines = picture.plan.furniture.map(draw_furniture)
  danced = picture.lines.flat_map(drawn => drawn.figures)
  poster: Html = """
    <svg xmlns="http://www.w3.org/2000/svg" viewBox="0 0 {width} {height}">
    <title>A Pen to Dance With</title>
    <rect width="{width}" height="{height}" fill="{colors.paper}"/>
    <g transform="translate({margin} {margin - room.floor.top})">
    {swatches}
    <g fill="{colors.paper}" stroke="{colors.leader}" stroke-opacity="0.2" stroke-width="12">
    {outlines}
    </g>
    </g>
    <g fill="{colors.leader}" font-family="Georgia, serif" font-style="italic" text-anchor="middle">
    <text x="{width / 2}" y="{height - 560}" font-size="260">A Pen to Dance With</text>
    <text x="{width / 2}" y="{height - 300}" font-size="140">{summary(danced)}</text>
    </g>
    </svg>
    """
  poster.text()
}

// The widths and opacities match styles/ribbon.css.
fn draw_swatch(swatch: Swatch, colors: Inks) -> Html {
  tint = colors.tint(swatch.figure)
  """
    <g class="swatch" fill="none" stroke-linecap="round" stroke-linejoin="round">
    <path class="front" fill="{tint}" d="{swatch.front}" fill-opacity="0.24"/>
    <path class="back" fill="{tint}" d="{swatch.back}" fill-opacity="0.42"/>
    <path class="laces" stroke="{tint}" d="{swatch.laces}" stroke-width="9" stroke-opacity="0.8"/>
    <path class="partner-trail" stroke="{colors.partner}" d="{swatch.partner_trail}"
      stroke-width="17"/>
    <path class="leader-trail" stroke="{colors.leader}" d="{swatch.leader_trail}"
      stroke-width="26"/>
    </g>
    """
}

fn draw_furniture(piece: Area) -> Html {
  area = Area { ..piece, top: max(piece.top, room.floor.top) }
  """
    <rect x="{area.left}" y="{area.top}" width="{area.width()}" height="{area.height()}" rx="60"/>
    """
}

fn summary(danced: [Figure]) -> Text {
  Figure.all
    .filter(figure => danced.has(figure))
    .map(figure => "{figure.title} × {danced.count(other => other == figure)}")
    .join(" · ")
}

expect summary([:twirl, :side_step, :twirl]) == "Side step × 1 · Twirl × 2"
expect summary([]) == ""
