import ../helpers/scripts { beats, drawn, refusal, to_lines }
import ../patter/endings { ends_at_home }
import ../patter/standing { every_facing }
import ./calls { Who }
import ./floor { Facing, Shape, Stance }
import ./layout { layout_of }
import ./lines { all_lines }
import ./perform { perform }

const to_right_handed = "Heads lead right, swing thru, boys run"
const to_left_handed = "Heads lead right, veer right"

test "right-hand two-faced lines promenade home" {
  script = "{to_right_handed}, promenade home"
  expect ends_at_home(script) and beats(script) == [30]

  circulated = "{to_right_handed}, couples circulate, promenade home"
  expect ends_at_home(circulated) and beats(circulated) == [38]
}

test "left-hand two-faced lines promenade home, or halfway" {
  script = "{to_left_handed}, promenade home"
  expect ends_at_home(script) and beats(script) == [22]

  halfway = "{to_left_handed}, promenade halfway"
  expect drawn(halfway) == ["G1v B1v / B2> G4< / G2> B4< / B3^ G3^"] and beats(halfway) == [14]
}

test "a promenade from lines says what's wrong" {
  expect refusal("Heads lead right, veer left", "promenade") == :out_of_order
  expect refusal("{to_left_handed}, rollaway", "promenade") == :girl_not_on_right
  expect refusal("{to_lines}, pass thru", "promenade") == :facing_out
}

// Returns facing lines with the dancers in each order that has opposites across from each other.
fn all_facing_lines(shape: Shape) -> List<Formation> {
  List.filled_by(4096, code => code).filter_map(code => {
    order = List.filled_by(8, place => ((code >> (place % 4 * 3)) + place / 4 * 4) % 8)
    var stances = List<Stance>()
    for dancer in Dancer.all {
      spot = shape.spot(try order.find(Int(dancer)))
      ways: List<Facing> = if shape == :wide { [:north, :south] } else { [:east, :west] }
      stances += ways.map(facing => Stance { spot, facing }).filter(stance => stance.faces_in())
    }

    Formation.from(stances)
  })
}

// Has one couple in each line face out, on the same two spots and with the same dancer on the left.
fn made_two_faced(lines: Formation, is_right_handed: Bool) -> Formation {
  stances = Dancer.all.map(dancer => {
    stance = lines.stance(dancer)
    if stance.has_middle_on_right() == is_right_handed { return stance }
    spot = stance.toward(right: if stance.has_partner_on_right() { 1 } else { -1 })
    Stance { spot, facing: stance.facing.turned(2) }
  })

  Formation.from(stances) else panic("they have the same spots")
}

// Returns all two-faced lines, each with the facing lines that have its couples on the same spots.
pub fn all_two_faced_lines() -> List<(Formation, Formation)> {
  [Shape.wide, Shape.tall]
    .flat_map(all_facing_lines)
    .flat_map(lines => [true, false].map(hand => (made_two_faced(lines, hand), lines)))
}

type Verdict = danced(Formation, beats: Int) | refused(Obstacle)

fn verdict(set: Formation, step: Step) -> Verdict {
  done = perform(set, step) catch obstacle { return :refused(obstacle) }
  :danced(done.after, done.beats)
}

test "any two-faced lines promenade, or are refused, just as their facing lines would be" {
  all = all_two_faced_lines()
  expect all.size == 1536 and all.all(((set, _)) => layout_of(set) == :two_faced_lines)
  for (two_faced, facing) in all {
    for who in Who.all {
      for quarters in 1..=4 {
        step = Step { who, call: :promenade, quarters }
        expect verdict(two_faced, step) == verdict(facing, step)
      }
    }
  }
}

test "no other rows can promenade, whichever way the dancers face" {
  step = Step { call: :promenade, quarters: each(2, 4) }
  for set in all_lines() + every_facing(:wide) + every_facing(:tall) {
    expect layout_of(set) is :facing_lines | :two_faced_lines or verdict(set, step) is :refused(_)
  }
}
