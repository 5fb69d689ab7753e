import ./calls { Step, Who }
import ./floor { Spot, Stance }
import ./formation { Dancer, Formation }
import ./obstacles { Obstacle }
import ./waves

// The dancers that a call is for, where they stand as it begins. They ignore everyone else.
pub data Group { formation: Formation, members: List<Dancer> }

// Couples who dance across the square step into the middle first.
pub fn gather(formation: Formation, step: Step) -> Group fails Obstacle {
  members = Dancer.all.filter(dancer => is_named(formation, dancer, step.who))
  if step.who == :everybody {
    return Group { formation: waves.ready_for(formation, step.call), members }
  }

  if formation.shape != :square { return Group { formation, members } }
  if step.who is :centers | :ends and formation.kept_centers.is_empty() { fail Obstacle.no_centers }
  needs_middle = step.call.reach == :across or step.call.is_circle()
  if not needs_middle or step.who is :boys | :girls { return Group { formation, members } }

  var stances = Dancer.all.map(dancer => formation.stance(dancer))
  for dancer in members {
    edit stance = stances[Int(dancer)]
    if not stance.faces_in() { fail Obstacle.facing_out }
    stance.spot = stance.toward(forward: 1)
  }

  Group { formation: Formation.from(stances) else fail Obstacle.collision, members }
}

pub fn is_named(formation: Formation, dancer: Dancer, who: Who) -> Bool {
  match who {
    :everybody => true
    :heads => is_head(formation, dancer)
    :sides => not is_head(formation, dancer)
    :centers => formation.is_center(dancer)
    :ends => not formation.is_center(dancer)
    :boys => dancer.is_boy
    :girls => not dancer.is_boy
  }
}

// The heads are couples 1 and 3, but in the square they're whoever stands in the head positions.
// A square that one pair of opposite couples made as the centers still goes by number.
fn is_head(formation: Formation, dancer: Dancer) -> Bool {
  if formation.shape != :square or has_opposite_couples_as_centers(formation) {
    return dancer.couple is 1 | 3
  }

  formation.stance(dancer).spot.y.abs() == 3
}

// Whether a square has kept couples 1 and 3, or 2 and 4, as its centers.
fn has_opposite_couples_as_centers(square: Formation) -> Bool {
  first = square.kept_centers.first() else return false
  square.kept_centers.all(dancer => dancer.couple % 2 == first.couple % 2)
}

pub fn Group.member_at(self, spot: Spot) -> Dancer? {
  @members.first_where(dancer => @formation.stance(dancer).spot == spot)
}

// Returns whoever is face to face with a dancer.
pub fn Group.opposite(self, dancer: Dancer) -> Dancer fails Obstacle {
  stance = @formation.stance(dancer)
  other = @member_at(stance.toward(forward: 1)) else fail Obstacle.not_face_to_face
  if @formation.stance(other).facing != stance.facing.turned(2) { fail Obstacle.not_face_to_face }
  other
}

pub data Couple { beau: Dancer, belle: Dancer }

pub fn Couple.is_normal(self) -> Bool { @beau.is_boy and not @belle.is_boy }

// Returns the couple that a dancer is in. A row pairs off from its left end.
pub fn Group.couple(self, dancer: Dancer) -> Couple fails Obstacle {
  stance = @formation.stance(dancer)
  is_beau = @count_on_left(stance) % 2 == 0
  beside = stance.toward(right: if is_beau { 1 } else { -1 })
  partner = @member_at(beside) else fail Obstacle.not_side_by_side
  if @formation.stance(partner).facing != stance.facing { fail Obstacle.not_side_by_side }
  if is_beau {
    Couple { beau: dancer, belle: partner }
  } else {
    Couple { beau: partner, belle: dancer }
  }
}

fn Group.count_on_left(self, stance: Stance) -> Int {
  var count = 0
  while @member_at(stance.toward(right: -count - 1)) is not none { count += 1 }
  count
}
