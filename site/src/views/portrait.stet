// Draws a dog's face from its breed and its coat.
import ../rules/dog { Breed, Coat, Dog }

table Head | outline: Str {
  round    | "M50 22C68 22 77 35 77 52C77 70 66 82 50 82C34 82 23 70 23 52C23 35 32 22 50 22Z"
  wide     | "M50 26C70 26 79 36 81 56C82 73 68 82 50 82C32 82 18 73 19 56C21 36 30 26 50 26Z"
  long     | "M50 21C66 21 74 32 73 46C72 60 63 83 50 83C37 83 28 60 27 46C26 32 34 21 50 21Z"
}

// The left ear, which is mirrored for the right. One that stands up shows its lining.
table Ear | outline: Str                                 | lining: Str? {
  floppy  | "M36 24C22 21 10 36 11 54C12 64 22 65 26 56C29 47 30 34 36 24Z" | none
  long    | "M36 23C20 20 9 42 9 64C10 79 26 78 28 64C29 50 29 35 36 23Z" | none
  folded  | "M39 25C30 17 16 21 12 30C13 39 18 46 23 47C27 39 32 31 39 25Z" | none
  curly   | "M28 33a8 8 0 0 0-13 7a8 8 0 0 0-5 13a8 8 0 0 0 3 14a8 8 0 0 0 14-3q5-15 1-31Z" | none
  pointed | "M25 46C19 32 19 17 23 7C34 11 42 19 46 28Z" | "M28 36C25 29 25 22 26 15C32 19 36 23 39 28Z"
  bat     | "M24 48C10 34 10 13 19 9C30 7 40 20 43 31Z"  | "M26 40C18 31 17 19 21 16C27 15 33 23 36 32Z"
}

type Marking = plain | patch | blaze | mask | light_face | spots | beard | topknot

table features(breed: Breed) -> (Head, Ear, Marking) {
  :mixed     => (:round, :folded, :patch)
  :beagle    => (:round, :long, :blaze)
  :collie    => (:round, :folded, :blaze)
  :dachshund => (:long, :long, :plain)
  :dalmatian => (:round, :floppy, :spots)
  :bulldog   => (:wide, :bat, :blaze)
  :greyhound => (:long, :folded, :plain)
  :husky     => (:round, :pointed, :light_face)
  :poodle    => (:long, :curly, :topknot)
  :pug       => (:wide, :folded, :mask)
  :retriever => (:round, :floppy, :plain)
  :schnauzer => (:round, :folded, :beard)
  :shepherd  => (:long, :pointed, :mask)
}

pub view Portrait(dog: Dog) { <Likeness breed={dog.breed} coat={dog.coat}/> }

// A dog's name is always written beside its portrait, so screen readers skip the picture.
pub view Likeness(breed: Breed, coat: Coat) {
  <svg class="portrait" viewBox="0 0 100 100" data-coat={coat} aria-hidden="true">
    <path class="shade" d="M30 68C26 80 22 90 21 102H79C78 90 74 80 70 68Z"/>
    <path class="collar" d="M28 80Q50 97 72 80"/>
    <Face breed={breed}/>
  </svg>
}

// The face alone, in a square of 100. It takes its colors from an ancestor's `data-coat`.
pub view Face(breed: Breed) {
  (head, ear, marking) = features(breed)

  // A mixed breed has one ear up and one ear down.
  ears = [(ear, ""), (if breed is :mixed { Ear.pointed } else { ear }, "matrix(-1 0 0 1 100 0)")]

  <g data-marking={marking}>
    for i, (shape, mirror) in ears key i {
      lining = shape.lining else continue
      <g transform={mirror}><path class="ear" d={shape.outline}/><path class="pink" d={lining}/></g>
    }
    <path class="fur" d={head.outline}/>
    <Markings marking={marking}/>
    for i, (shape, mirror) in ears key i {
      if shape.lining is none { <path class="ear" d={shape.outline} transform={mirror}/> }
    }
    <Expression/>
  </g>
}

view Markings(marking: Marking) {
  match marking {
    :plain => {}
    :patch => <ellipse class="shade" cx="62" cy="46" rx="9" ry="10"/>
    :blaze => <path class="white" d="M47 27Q50 25 53 27C53 42 56 52 63 62H37C44 52 47 42 47 27Z"/>
    :mask => <path class="shade" d="M31 48a8 8 0 0 1 16-1h6a8 8 0 0 1 16 1L62 66H38Z"/>
    :light_face => <path
      class="white"
      d="M50 50C46 33 29 34 27 52C26 70 37 82 50 82C63 82 74 70 73 52C71 34 54 33 50 50Z"
    />
    :spots => <path class="spots" d="M44 31h1M57 35v1M67 58v1M32 60h1M52 27h0"/>
    :beard => <path
      class="white"
      d="M37 57L28 80L37 78L40 88L50 85L60 88L63 78L72 80L63 57ZM29 44L36 36L47 42ZM71 44L64 36L53 42Z"
    />
    :topknot => <path
      class="ear"
      d="M33 31a8 8 0 0 1 3-14a9 9 0 0 1 14-5a9 9 0 0 1 14 5a8 8 0 0 1 3 14q-17 8-34 0Z"
    />
  }
}

view Expression() {
  <ellipse class="muzzle" cx="50" cy="67" rx="15" ry="13"/>
  for x in [39, 61] {
    <circle class="eye" cx={x} cy="48" r="4"/>
    <circle class="white" cx={x + 1} cy="46.6" r="1.3"/>
  }
  <path class="pink" d="M46 71h8v5a4 4 0 0 1-8 0Z"/>
  <path class="mouth" d="M50 64v4M41 69q5 5 9-1q4 6 9 1"/>
  <path class="nose" d="M44 59q6-3 12 0q0 6-6 7q-6-1-6-7Z"/>
}
