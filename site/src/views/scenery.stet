// The street, and the houses around it. A lawn is parched until its owner turns green.
import ../rules/people { Person }
import ../rules/street { circle_radius, mouth, road_end, road_half_width }
import ../rules/vector { Vector }

// The picture is a square, with the origin in the middle.
pub const size = 900.0

const degrees_per_lot = 34.0

pub const road: Text = "M{-road_half_width} 460 V{mouth} A{circle_radius} {circle_radius} 0 1 1 {road_half_width} {mouth} V460"

const trees: List<Vector> = [
  Vector { x: -392.0, y: -385.0 },
  Vector { x: -325.0, y: -408.0 },
  Vector { x: 395.0, y: -378.0 },
  Vector { x: 322.0, y: -408.0 },
  Vector { x: -400.0, y: 395.0 },
  Vector { x: 400.0, y: 405.0 },
  Vector { x: 180.0, y: 400.0 },
]

pub fn point(at: Vector) -> Text { "{at.x.round_to(1)} {at.y.round_to(1)}" }

// A place on someone's lot. `across` goes from -1 at one fence to 1 at the other.
fn on_lot(person: Person, across: F64, distance: F64) -> Vector {
  Vector.toward((F64(person.house - 5) + across / 2.0) * degrees_per_lot) * distance
}

pub fn house_of(person: Person) -> Vector { on_lot(person, 0.0, 384.0) }

// The first and last lots reach all the way to the road.
fn lawn(person: Person) -> Text {
  from = on_lot(person, if person.house == 1 { -2.6 } else { -1.0 }, 900.0)
  to = on_lot(person, if person.house == 9 { 2.6 } else { 1.0 }, 900.0)
  "M0 0 L{point(from)} L{point(to)} z"
}

pub view Scenery(green: [Person]) {
  <defs>
    <pattern
      id="stripes"
      width="44"
      height="44"
      patternUnits="userSpaceOnUse"
      patternTransform="rotate(35)"
    >
      <rect width="44" height="44" fill="#63b93a"/>
      <rect width="22" height="44" fill="#74c947"/>
    </pattern>
    <pattern id="tufts" width="70" height="62" patternUnits="userSpaceOnUse">
      <path class="tuft" d="M14 20 l-4 -7 m4 7 v-9 m0 9 l4 -7 M50 52 l-4 -7 m4 7 v-9 m0 9 l4 -7"/>
    </pattern>
    <pattern id="flowers" width="38" height="34" patternUnits="userSpaceOnUse">
      <circle cx="8" cy="9" r="4" fill="#f08fb0"/>
      <circle cx="27" cy="25" r="3.5" fill="white"/>
    </pattern>
  </defs>
  <rect class="straw" x="-450" y="-450" width="900" height="900"/>
  <rect fill="url(#tufts)" x="-450" y="-450" width="900" height="900"/>
  <path fill="url(#flowers)" d={lawn(:grandma)}/>
  for person in Person.all {
    <path
      class="lawn lawn-{person.name}"
      class.lush={green.has(person)}
      fill="url(#stripes)"
      d={lawn(person)}
    />
  }
  for person in Person.all[1..] {
    <path class="fence" d="M0 0 L{point(on_lot(person, -1.0, 700.0))}"/>
  }
  <Road/>
  for person in Person.all { <House person={person}/> }
  for i, at in trees key i { <Tree at={at}/> }
  <Mower/>
}

view Road() {
  <path class="sidewalk" d={road}/>
  <path class="paving" d={road}/>
  <path class="curb" d={road}/>
  <path class="asphalt" d={road}/>
  <circle class="marking" r="150"/>
  <path class="marking" d="M0 300 V460"/>
  <path class="barrier" d="M{-road_half_width} {road_end + 7.0} H{road_half_width}"/>
  <path class="barrier stripes" d="M{-road_half_width} {road_end + 7.0} H{road_half_width}"/>
}

view House(person: Person) {
  <g class="house house-{person.house}" transform="translate({point(house_of(person))})">
    <ellipse class="shade" cy="36" rx="48" ry="8"/>
    <rect class="roof" x="16" y="-42" width="11" height="22"/>
    <rect class="walls" x="-38" y="-12" width="76" height="48" rx="2"/>
    <path class="roof" d="M-46 -8 L0 -42 L46 -8 z"/>
    <rect class="roof" x="-8" y="9" width="16" height="27" rx="2"/>
    <path class="window" d="M-31 3 h16 v16 h-16 z m8 0 v16 M15 3 h16 v16 h-16 z m8 0 v16"/>
    <text class="house-number" y="-11">{person.house}</text>
    <text class="owner" y="54">{person.title}</text>
  </g>
}

view Tree(at: Vector) {
  <g class="tree" transform="translate({point(at)})">
    <ellipse class="shade" cy="34" rx="26" ry="6"/>
    <rect class="trunk" x="-4" y="8" width="8" height="27"/>
    <circle cx="-15" cy="3" r="18"/>
    <circle cx="15" cy="3" r="18"/>
    <circle class="crown" cy="-11" r="22"/>
  </g>
}

view Mower() {
  <g class="mower" transform="translate(-178 405)">
    <ellipse class="shade" cy="22" rx="42" ry="6"/>
    <path class="handle" d="M-22 0 L-44 -42 h-12"/>
    <rect class="engine" x="-12" y="-22" width="28" height="18" rx="5"/>
    <path class="deck" d="M-32 12 v-12 q0 -8 8 -8 h40 q20 2 22 20 z"/>
    <circle class="wheel" cx="-20" cy="12" r="9"/>
    <circle class="wheel" cx="24" cy="14" r="7"/>
    <path class="glint" d="M36 -40 q2 10 12 12 q-10 2 -12 12 q-2 -10 -12 -12 q10 -2 12 -12"/>
  </g>
}
