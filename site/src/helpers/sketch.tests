import ../dance/floor { Spot }
import ../dance/formation { Formation }

// Draws the rows that have dancers, from north to south. "B1^" is the first boy, facing north.
pub fn sketch(formation: Formation) -> Text {
  var rows = List<Text>()
  for y in [3, 1, -1, -3] {
    cells = [-3, -1, 1, 3].filter_map(x => cell(formation, Spot { x, y }))
    if not cells.is_empty() { rows.push(cells.join(" ")) }
  }

  rows.join(" / ")
}

fn cell(formation: Formation, spot: Spot) -> Text? {
  dancer = try formation.dancer_at(spot)
  arrow = ["^", ">", "v", "<"][Int(formation.stance(dancer).facing)]
  "{if dancer.is_boy { "B" } else { "G" }}{dancer.couple}{arrow}"
}
