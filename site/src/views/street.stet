// A picture of the walker on the sidewalk, with a leash for each dog on a walk.
import ../rules/dog { Breed, Dog, DogId }
import ../rules/harmony { Flag }
import ../rules/layout { Point }
import ../state/notebook
import ./portrait { Face }

const middle = 200.0

table scale_of(breed: Breed) -> F64 {
  :dachshund or :pug                => 0.36
  :bulldog or :beagle or :schnauzer => 0.4
  :mixed or :poodle or :collie      => 0.45
  else                              => 0.5
}

// The dogs go left and right of her in turn, and squeeze together when there are many.
fn paws_at(index: Int, count: Int) -> Point {
  rank = index / 2
  step = min(46.0, 128.0 / F64(max((count - 1) / 2, 1)))
  offset = 46.0 + step * F64(rank)
  Point {
    x: if index % 2 == 0 { middle - offset } else { middle + offset },
    y: if rank % 2 == 0 { 143.0 } else { 150.0 },
  }
}

pub view Street(dogs: [DogId], flags: [Flag] = []) {
  <svg class="street" viewBox="0 0 400 158" aria-hidden="true">
    <Scenery/>
    for i, id in dogs key id {
      dog = notebook.book.dogs.get(id) else continue
      <Leash paws={paws_at(i, dogs.size)} scale={scale_of(dog.breed)}/>
    }
    <Walker/>
    for i, id in dogs key id {
      dog = notebook.book.dogs.get(id) else continue
      <WholeDog
        dog={dog}
        paws={paws_at(i, dogs.size)}
        is_upset={flags.any(flag => flag.pair.has(id))}
      />
    }
  </svg>
}

view Leash(paws: Point, scale: F64) {
  hand = if paws.x < middle { middle - 22.0 } else { middle + 22.0 }
  collar = paws.y - 52.0 * scale

  <path class="leash" d="M{hand} 76Q{(hand + paws.x) / 2.0} {collar - 6.0} {paws.x} {collar}"/>
}

view WholeDog(dog: Dog, paws: Point, is_upset: Bool) {
  <g
    class="dog"
    class.upset={is_upset}
    data-coat={dog.coat}
    transform="translate({paws.x} {paws.y}) scale({scale_of(dog.breed)}) translate(-50 -138)"
  >
    <ellipse class="shadow" cx="50" cy="137" rx="36" ry="6"/>
    <path class="tail" d="M70 124Q92 120 91 96"/>
    <path class="haunches" d="M20 136C14 112 28 106 36 106H64C72 106 86 112 80 136Z"/>
    <path
      class="body"
      d="M33 72C27 92 30 110 32 133a7 6 0 0 0 15 0V116H53V133a7 6 0 0 0 15 0C70 110 73 92 67 72Z"
    />
    <ellipse class="chest" cx="50" cy="98" rx="9" ry="12"/>
    <path class="collar" d="M31 80Q50 94 69 80"/>
    <Face breed={dog.breed}/>
    if is_upset {
      <circle class="alarm" cx="50" cy="-10" r="17"/>
      <path class="alarm-mark" d="M50-19v10M50-1v0"/>
    }
  </g>
}

view Walker() {
  <g transform="translate({middle} 0)" stroke-linecap="round" stroke-linejoin="round">
    <ellipse class="shadow" cy="140" rx="20" ry="3"/>
    <path d="M-6 88L-7 134M6 88L7 134" stroke="#44507a" stroke-width="10"/>
    <path d="M-12 138h6M6 138h6" stroke="#fffaf2" stroke-width="6"/>
    <path
      d="M-11 56L-18 66L-22 76M11 56L18 66L22 76"
      fill="none"
      stroke="#d9a07a"
      stroke-width="6"
    />
    <path d="M-17 60L-11 50H11L17 60L12 63V88H-12V63Z" fill="#7db8e6"/>
    <path d="M-5 52V86M5 52V86" stroke="#fffaf2" stroke-width="4.5"/>
    <path d="M-11 88H11" stroke="#65412b" stroke-width="4"/>
    <circle cy="20" r="6" fill="#3d2a22"/>
    <circle cy="35" r="13" fill="#3d2a22"/>
    <path
      d="M-10 36Q-2 35 3 29Q6 34 10 36C10 44 6 47 3 48V52H-3V48C-6 47-10 44-10 36Z"
      fill="#e2ad88"
    />
    <path d="M-4 38v1M4 38v1M-3 43q3 2.5 6 0" fill="none" stroke="#3d2a22" stroke-width="1.5"/>
  </g>
}

// The Obelisco and the dome of the Congreso, between two jacarandas in flower.
view Scenery() {
  <rect class="sky" width="400" height="158"/>
  <circle class="sun" cx="250" cy="28" r="12"/>
  <path
    class="skyline"
    d="M0 122V66H34V54H66V76H92V62H116V92H160V72H186V84H226V66H254V78H274V64h4a13 19 0 0 1 12-19v-9h2v9a13 19 0 0 1 12 19h4V78H334V58H368V72H400V122Z"
  />
  <path class="obelisk" d="M130 122L134 26L139 14L144 26L148 122Z"/>
  <rect class="skyline" x="138" y="28" width="2" height="3"/>
  <rect class="sidewalk" y="120" width="400" height="38"/>
  <path class="joint" d="M0 131H400M0 145H400"/>
  for tile in -8..=8 {
    <path class="joint" d="M{200 + tile * 26} 120L{200 + tile * 34} 158"/>
  }
  <Jacaranda/>
  <g transform="matrix(-1 0 0 1 402 3)"><Jacaranda/></g>
}

view Jacaranda() {
  <path class="trunk" d="M30 122Q34 84 26 46M31 84Q42 64 58 46"/>
  for (x, y, radius) in [(8, 36, 24), (40, 24, 26), (70, 38, 18)] key x {
    <circle class="crown" cx={x} cy={y} r={radius}/>
  }
  for (x, y, radius) in [(14, 20, 13), (52, 16, 12), (38, 44, 12), (76, 30, 8)] key x {
    <circle class="blossom" cx={x} cy={y} r={radius}/>
  }
  <path class="petals" d="M62 72h1M80 94h1M14 127h2M52 126h2M70 136h2M24 150h2M96 128h2"/>
}
