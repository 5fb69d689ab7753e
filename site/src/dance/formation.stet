import ./floor { Shape, Spot, Stance, squared_up }

// These are in the order of their home places.
pub table Dancer | couple: Int | is_boy: Bool {
  boy_1          | 1           | true
  girl_1         | 1           | false
  boy_2          | 2           | true
  girl_2         | 2           | false
  boy_3          | 3           | true
  girl_3         | 3           | false
  boy_4          | 4           | true
  girl_4         | 4           | false
}

// Every formation holds all eight dancers, on separate spots. A square that the centers have made
// by stepping out from the middle has those four as its `kept_centers`.
pub type Formation {
  stances: List<Stance>,
  pub readonly shape: Shape,
  pub readonly kept_centers: List<Dancer> = [],
}
  claim @stances.size == 8
  claim every later in 0..8 {
    every earlier in 0..later { @stances[earlier].spot != @stances[later].spot }
  }

// Takes a stance for each of `Dancer.all`. Returns none unless they fill one of the shapes.
pub fn Formation.from(take stances: List<Stance>) -> Formation? {
  claim if result is some(formation) { formation.stances == stances }

  if stances.size != 8 or is_crowded(stances) { return none }
  shape = try Shape.all.first_where(shape => stances.all(it => shape.place(it.spot) is not none))
  Formation { stances, shape }
}

fn is_crowded(stances: [Stance]) -> Bool {
  for later in 0..stances.size {
    for earlier in 0..later {
      if stances[earlier].spot == stances[later].spot { return true }
    }
  }

  false
}

// The squared set that every script starts from.
pub const home: Formation =
  Formation.from(List.filled_by(8, place => squared_up(place))) else panic("home is a square")

pub fn Formation.stance(self, dancer: Dancer) -> Stance { @stances[Int(dancer)] }

// Whether a dancer answers to "centers". In rows that goes by their spot, and in a square by how
// they came there.
pub fn Formation.is_center(self, dancer: Dancer) -> Bool {
  if @shape == :square { @kept_centers.has(dancer) } else { @stance(dancer).spot.is_in_middle() }
}

// If this is a square, its centers are whoever they were `before`.
pub fn Formation.keeping_centers(take self, before: Formation) -> Formation {
  claim result.stances == old @stances and result.shape == old @shape
  claim if result.shape == :square {
    every dancer: Dancer { result.is_center(dancer) == before.is_center(dancer) }
  }

  if @shape != :square { return self }
  Formation { ..self, kept_centers: Dancer.all.filter(dancer => before.is_center(dancer)) }
}

pub fn Formation.dancer_at(self, spot: Spot) -> Dancer? {
  Dancer.all[try @stances.find_where(stance => stance.spot == spot)]
}

pub fn Formation.place(self, dancer: Dancer) -> Int {
  @shape.place(@stance(dancer).spot) else panic("everyone stands on the shape")
}

pub fn Formation.dancer_in(self, place: Int) -> Dancer {
  @dancer_at(@shape.spot(place)) else panic("eight dancers fill eight places")
}

// Returns whoever is so many places counterclockwise around the set.
pub fn Formation.neighbor(self, dancer: Dancer, places: Int) -> Dancer {
  @dancer_in(@place(dancer) + places)
}

// Whether a dancer stands shoulder to shoulder in a row of four, and not in a column or the square.
pub fn Formation.is_in_line(self, dancer: Dancer) -> Bool {
  match @shape {
    :square => false
    :wide => @stance(dancer).facing is :north | :south
    :tall => @stance(dancer).facing is :east | :west
  }
}

pub fn Formation.is_in_lines(self) -> Bool { Dancer.all.all(dancer => @is_in_line(dancer)) }

// Whether they're in a square, facing in, with every girl on her couple's left.
pub fn Formation.is_sashayed_square(self) -> Bool {
  @shape == :square and Dancer.all.all(dancer => {
    @stance(dancer) == squared_up(@place(dancer)) and dancer.is_boy == (@place(dancer) % 2 == 1)
  })
}

// Whether the centers are face to face with each other, and nobody else is with anyone.
pub fn Formation.only_centers_face(self) -> Bool {
  @shape != :square and @stances.all(it => @is_face_to_face(it) == it.spot.is_in_middle())
}

fn Formation.is_face_to_face(self, stance: Stance) -> Bool {
  @stances.has(Stance { spot: stance.toward(forward: 1), facing: stance.facing.turned(2) })
}

pub proof fn nobody_shares_a_spot(formation: Formation, one: Dancer, other: Dancer) {
  claim one == other or formation.stance(one).spot != formation.stance(other).spot
}

// The middle has only four spots.
pub proof fn someone_is_outside(formation: Formation) {
  claim any dancer: Dancer { not formation.stance(dancer).spot.is_in_middle() }
}

// Everyone is on their starting spot and faces in, and each boy has his own girl on his right.
pub fn Formation.is_home(self) -> Bool {
  claim result == (every dancer: Dancer { @stance(dancer) == squared_up(Int(dancer)) })
  claim every boy: Dancer {
    every girl: Dancer {
      if result and boy.is_boy and not girl.is_boy and boy.couple == girl.couple {
        @stance(girl).spot == @stance(boy).toward(right: 1)
      }
    }
  }

  Dancer.all.all(dancer => @stance(dancer) == squared_up(Int(dancer)))
}
