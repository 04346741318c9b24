// The launderette. Each piece of furniture is drawn to fill the area that the partner keeps out of.
import ./geometry { Area }
import ./room { Piece, Place, Room }

const machine_width = 680

pub view Floor() {
  <defs>
    <pattern id="tiles" y={room.floor.top} width="800" height="800" patternUnits="userSpaceOnUse">
      <rect class="tile" width="800" height="800"/>
      <path class="other-tile" d="M0 0h400v800h400v-400h-800z"/>
    </pattern>
    <radialGradient id="lamplight" r="0.75">
      <stop offset="0.5" stop-color="#1d5a5a" stop-opacity="0"/>
      <stop offset="1" stop-color="#1d5a5a" stop-opacity="0.16"/>
    </radialGradient>
  </defs>
  <rect fill="url(#tiles)" width={room.width} height={room.height}/>
  <rect fill="url(#lamplight)" width={room.width} height={room.height}/>
  <Wall/>
}

pub view Furnishings(plan: Room) {
  <g class="furniture washers" transform="translate({room.washers.left} {room.washers.top})">
    <Machines area={room.washers} first_load={0}/>
  </g>
  <g class="furniture dryers" transform="translate({room.dryers.left} {room.dryers.top})">
    <Machines area={room.dryers} first_load={2}/>
  </g>
  for piece in Piece.all {
    if plan.place_of(piece) is some(place) { <LoosePiece piece={piece} place={place}/> }
  }
}

table kind_of(piece: Piece) -> Literal {
  :island                       => "washers"
  :middle_bench or :other_bench => "bench"
  :basket                       => "basket"
  :plant                        => "plant"
}

pub view LoosePiece(piece: Piece, place: Place) {
  <g
    class="furniture {kind_of(piece)}"
    data-piece={piece.name}
    transform="translate({place.corner.x} {place.corner.y})"
  >
    match piece {
      :island => <Machines area={piece.area_at(place)} first_load={4}/>
      // Swapping x and y turns a bench, and leaves its shadow falling the same way as the others.
      :middle_bench | :other_bench => <g
        transform={if place.is_turned { "matrix(0 1 1 0 0 0)" } else { none }}
      >
        <Bench width={piece.width}/>
      </g>
      :basket => <Basket/>
      :plant => <Plant/>
    }
  </g>
}

view Wall() {
  <rect class="shadow" y={room.floor.top} width={room.width} height="50"/>
  <rect class="wall" width={room.width} height={room.floor.top}/>
  <rect class="wainscot" y="640" width={room.width} height="260"/>
  <path class="grout" d="M0 770H{room.width}"/>
  <rect class="rail" y="620" width={room.width} height="36"/>
  <rect class="neon-frame" x="3940" y="90" width="2400" height="440" rx="220"/>
  <text class="neon" x="5140" y="400">"Wash & Waltz"</text>
  <text class="notice" x="1700" y="250">"OPEN ALL NIGHT"</text>
  <text class="notice" x="8240" y="250">"DANCING PERMITTED"</text>
}

view Machines(area: Area, first_load: Int) {
  <rect class="shadow" x="30" y="500" width={area.width()} height={area.height() - 440} rx="60"/>
  for i in 0..area.width() / machine_width {
    <g class="load-{(first_load + i) % 5}" transform="translate({i * machine_width} 0)">
      <rect class="lid" x="6" width="668" height="840" rx="56"/>
      <rect class="cabinet" x="6" y="110" width="668" height="730" rx="50"/>
      <rect class="slot" x="70" y="165" width="190" height="56" rx="20"/>
      <circle class="lamp" cx="450" cy="193" r="18"/>
      <circle class="chrome" cx="560" cy="193" r="38"/>
      <g transform="translate(340 525)"><Porthole/></g>
    </g>
  }
}

view Porthole() {
  <circle class="chrome" r="245"/>
  <circle class="glass" r="190"/>
  <g class="drum">
    <path class="clothes" d="M-165 20q50-90 130-30t150-10q60 10 48 60a168 168 0 0 1-328-20z"/>
    <path class="sock" d="M-70 70h90q30-10 30-60"/>
  </g>
  <path class="glint" d="M-135-55a146 146 0 0 1 95-85"/>
}

view Bench(width: Int) {
  <rect class="shadow" x="20" y="90" width={width} height="420" rx="60"/>
  for x in [130, width - 210] {
    <rect class="iron" x={x} y="20" width="80" height="460" rx="24"/>
  }
  for y in [0, 132, 264] {
    <rect class="slat-edge" y={y + 20} width={width} height="104" rx="36"/>
    <rect class="slat" y={y} width={width} height="100" rx="36"/>
  }
  <g transform="translate({width - 520} 50) rotate(4)">
    <rect class="towel load-1" y="50" width="340" height="210" rx="50"/>
    <rect class="towel load-0" x="10" width="320" height="200" rx="50"/>
    <path class="hem" d="M80 8v184M120 8v184"/>
  </g>
}

view Basket() {
  <rect class="shadow" x="70" y="300" width="510" height="240" rx="80"/>
  <rect class="slat-edge" y="40" width="580" height="200" rx="100"/>
  <circle class="towel load-2" cx="190" cy="150" r="135"/>
  <circle class="towel load-3" cx="390" cy="150" r="150"/>
  <path class="slat" d="M0 170h580l-50 280q-10 50-60 50h-360q-50 0-60-50z"/>
  <path class="weave" d="M50 260h480M100 340h410M80 420h430"/>
  <path class="sock" d="M170 130v160l60 40"/>
}

view Plant() {
  <ellipse class="shadow" cx="310" cy="660" rx="210" ry="60"/>
  for angle in [-42, 42, -22, 22, 0] {
    <path
      class="leaf"
      transform="translate(280 440) rotate({angle})"
      d="M0 0q-140-240 0-430q140 190 0 430v-330"
    />
  }
  <path class="pot" d="M90 400h380v80h-24l-36 200h-260l-36-200h-24z"/>
}
