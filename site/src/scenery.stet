// The town behind the square. Nothing here moves, and the dart flies in front of all of it.
import ./picture { ground, height, width }

data House { left: F64, wide: F64, eaves: F64, wall: Literal }

const houses: List<House> = [
  House { left: 60.0, wide: 120.0, eaves: 290.0, wall: "#33285c" },
  House { left: 180.0, wide: 160.0, eaves: 250.0, wall: "#2b2757" },
  House { left: 340.0, wide: 130.0, eaves: 285.0, wall: "#3a2a5e" },
  House { left: 470.0, wide: 170.0, eaves: 175.0, wall: "#2d2554" },
  House { left: 640.0, wide: 110.0, eaves: 280.0, wall: "#38295c" },
  House { left: 750.0, wide: 120.0, eaves: 245.0, wall: "#2a2856" },
]

pub view Scenery() {
  <Sky/>
  for i, house in houses key i { <Facade house={house} seed={i}/> }
  <Bunting left={66.0} right={470.0} top={190.0}/>
  <Bunting left={640.0} right={868.0} top={186.0}/>
  <BalconyHouse/>
  <Tower/>
  <rect class="street" y={ground} width={width} height={height - ground}/>
  <path class="cobbles" d="M 0 {ground + 6.0} H {width} M -13 {ground + 15.0} H {width}"/>
  <Barrel/>
}

view Sky() {
  <defs>
    <linearGradient id="dusk" x1="0" y1="0" x2="0" y2="1">
      <stop offset="0" stop-color="#191a4a"/>
      <stop offset="0.3" stop-color="#40307a"/>
      <stop offset="0.5" stop-color="#8f4a86"/>
      <stop offset="0.62" stop-color="#e68572"/>
    </linearGradient>
  </defs>
  <rect fill="url(#dusk)" width={width} height={height}/>

  // Stepping by numbers that share no factor with the sky's size scatters the stars.
  for i in 0..46 {
    <circle class="star" cx={i * i * 37 % 953} cy={i * 53 % 139} r={0.6 + F64(i % 3) * 0.35}/>
  }
  <path class="moon" d="M 200 44 a 25 25 0 1 0 26 38 a 23 23 0 0 1 -26 -38"/>
  <path
    class="skyline"
    d="M 0 480 V 262 H 96 V 238 H 122 V 256 H 150 V 216 L 162 170 L 174 216 V 250 H 330 V 236 H 372 V 252 H 392 V 228 a 26 30 0 0 1 52 0 V 250 H 660 V 232 H 690 V 214 L 704 196 L 718 214 V 244 H 960 V 480 Z"
  />
}

view Facade(house: House, seed: Int) {
  right = house.left + house.wide
  columns = (house.wide / 42.0).to_int_clamped(1, 9)
  floors = ((ground - 70.0 - house.eaves) / 48.0).to_int_clamped(1, 9)

  <rect
    x={house.left}
    y={house.eaves}
    width={house.wide}
    height={ground - house.eaves}
    fill={house.wall}
  />
  <rect class="roof" x={right - 34.0} y={house.eaves - 42.0} width="11" height="30"/>
  <path class="roof" d="M {house.left - 5.0} {house.eaves} l 24 -30 H {right - 19.0} l 24 30 Z"/>
  for floor in 0..floors {
    for column in 0..columns {
      x = house.left + house.wide * (F64(column) + 0.5) / F64(columns)
      <Pane
        x={x}
        y={house.eaves + 24.0 + F64(floor) * 48.0}
        is_lit={(seed * 3 + floor * 2 + column * 4) % 5 == 0}
      />
    }
  }
}

view Pane(x: F64, y: F64, is_lit: Bool) {
  <path class="pane" class.lit={is_lit} d="M {x - 8.0} {y} a 8 8 0 0 1 16 0 v 17 h -16 Z"/>
}

// A string of little flags, which sags in a parabola.
view Bunting(left: F64, right: F64, top: F64) {
  length = right - left
  count = (length / 22.0).to_int_clamped(1, 99)

  <path class="string" d="M {left} {top} q {length / 2.0} {length / 6.0} {length} 0"/>
  for i in 1..count {
    along = F64(i) / F64(count)
    y = top + length / 3.0 * along * (1.0 - along)
    <path
      class="flag"
      class.pale={i % 2 == 0}
      d="M {left + length * along - 5.0} {y} h 10 l -5 11 Z"
    />
  }
}

view BalconyHouse() {
  <path class="near" d="M 0 480 V 112 L 74 160 H 66 V 480 Z"/>
  <path class="pane lit" d="M 14 214 a 15 15 0 0 1 30 0 v 46 h -30 Z"/>
  <Pane x={29.0} y={320.0} is_lit={false}/>
  <path class="stone" d="M 0 260 H 92 v 7 H 82 L 66 286 V 267 H 0 Z"/>
}

view Tower() {
  <path class="near" d="M 868 480 V 148 H 960 V 480 Z"/>
  <path class="stone" d="M 860 148 H 960 v 10 H 868 Z"/>
  <circle class="pane lit" cx="914" cy="198" r="21"/>
  <path class="hands" d="M 914 183 v 15 l -8 7"/>
  <path class="pane" d="M 894 480 v -46 a 20 20 0 0 1 40 0 v 46 Z"/>
}

view Barrel() {
  <path class="barrel" d="M 56 480 q -8 -22 0 -44 h 30 q 8 22 0 44 Z"/>
  <path class="hoops" d="M 53 447 h 36 M 53 469 h 36"/>
}
