import ./formation { Dancer, Formation }
import ./layout { layout_of }

// Returns what a caller would call a formation.
pub fn name_of(set: Formation) -> Str {
  if set.is_home() { return "Home" }
  if set.shape == :square { return square_name(look(set, Dancer.all)) }
  match layout_of(set) {
    :right_hand_waves => return "Right-hand waves"
    :left_hand_waves => return "Left-hand waves"
    :two_faced_lines => return "Two-faced lines"
    else => {}
  }

  centers = look(set, Dancer.all.filter(dancer => set.stance(dancer).spot.is_in_middle()))
  ends = look(set, Dancer.all.filter(dancer => not set.stance(dancer).spot.is_in_middle()))
  rows_name(Dancer.all.count(dancer => set.is_in_line(dancer)), centers, ends)
}

type Look = inward | outward | mixed

fn look(set: Formation, dancers: [Dancer]) -> Look {
  inward = dancers.count(dancer => set.stance(dancer).faces_in())
  if inward == dancers.size { :inward } else if inward == 0 { :outward } else { :mixed }
}

table square_name(all: Look) -> Literal {
  :inward  => "Square"
  :outward => "Square, facing out"
  :mixed   => "Square, some facing out"
}

table rows_name(in_lines: Int, centers: Look, ends: Look) -> Literal {
  8 | :inward  | :inward  => "Facing lines"
  8 | :outward | :outward => "Lines facing out"
  8 | _        | _        => "Lines, facing both ways"
  0 | :outward | :inward  => "Eight chain thru"
  0 | :inward  | :inward  => "Double pass thru"
  0 | :inward  | :outward => "Trade by"
  0 | :outward | :outward => "Completed double pass thru"
  0 | _        | _        => "Columns"
  _ | _        | _        => "T-bone"
}
