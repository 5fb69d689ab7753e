// Every formation of a kind, whether or not a script can reach it.
import ../dance/floor { Facing, Shape, Stance }
import ../dance/formation { Dancer, Formation }

// Returns each way that dancers can face in a shape. Opposites mirror each other, as in any script.
pub fn every_facing(shape: Shape) -> List<Formation> {
  List.filled_by(256, code => {
    stances = List.filled_by(8, place => {
      turns = (code >> (place % 4 * 2)) + place / 4 * 2
      Stance { spot: shape.spot(place), facing: Facing.north.turned(turns) }
    })

    Formation.from(stances) else panic("they fill the shape")
  })
}

// Returns each way that lines can face, with the boys and the heads in several places.
pub fn all_lines() -> List<Formation> {
  facing = [Shape.wide, Shape.tall].flat_map(every_facing).filter(set => set.is_in_lines())
  orders = [[0, 1, 2, 3], [1, 0, 2, 3], [0, 2, 1, 3], [1, 2, 3, 0], [2, 1, 0, 3]]
  facing.flat_map(set => orders.map(order => {
    stances = List.filled_by(8, i => set.stance(Dancer.all[order[i % 4] + i / 4 * 4]))
    Formation.from(stances) else panic("they have the same spots")
  }))
}

// Returns all two-faced lines, each with the facing lines that have its couples on the same spots.
pub fn all_two_faced_lines() -> List<(Formation, Formation)> {
  [Shape.wide, Shape.tall]
    .flat_map(all_facing_lines)
    .flat_map(lines => [true, false].map(hand => (made_two_faced(lines, hand), lines)))
}

// Returns facing lines with the dancers in each order that has opposites across from each other.
fn all_facing_lines(shape: Shape) -> List<Formation> {
  List.filled_by(4096, code => code).filter_map(code => {
    order = List.filled_by(8, place => ((code >> (place % 4 * 3)) + place / 4 * 4) % 8)
    var stances = List<Stance>()
    for dancer in Dancer.all {
      spot = shape.spot(try order.find(Int(dancer)))
      ways: List<Facing> = if shape == :wide { [:north, :south] } else { [:east, :west] }
      stances += ways.map(facing => Stance { spot, facing }).filter(stance => stance.faces_in())
    }

    Formation.from(stances)
  })
}

// Has one couple in each line face out, on the same two spots and with the same dancer on the left.
fn made_two_faced(lines: Formation, is_right_handed: Bool) -> Formation {
  stances = Dancer.all.map(dancer => {
    stance = lines.stance(dancer)
    if stance.has_middle_on_right() == is_right_handed { return stance }
    spot = stance.toward(right: if stance.has_partner_on_right() { 1 } else { -1 })
    Stance { spot, facing: stance.facing.turned(2) }
  })

  Formation.from(stances) else panic("they have the same spots")
}
