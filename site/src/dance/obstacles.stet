// Why the dancers can't do a call from where they stand.
pub table Obstacle     | reason: Str {
  not_face_to_face     | "Each dancer needs someone face to face."
  not_side_by_side     | "Each dancer needs a partner alongside, facing the same way."
  not_boy_and_girl     | "It takes a boy and a girl."
  girl_not_on_right    | "Each girl has to be on a boy’s right."
  facing_out           | "They have to be facing in."
  all_four_cross       | "All four couples would meet in the middle. Name the heads or the sides."
  no_centers           | "A square has no centers or ends."
  takes_all_eight      | "It takes all eight dancers."
  not_in_lines         | "They aren’t in lines of four."
  not_facing_outsides  | "Each center couple has to face an outside couple."
  not_trade_by         | "The centers have to face each other, with the ends facing out."
  not_in_square        | "They have to be in a square."
  not_eight_chain_thru | "It needs eight chain thru, with each center couple facing an outside couple."
  not_facing_lines     | "It needs facing lines."
  no_wave_to_swing     | "It needs waves, or eight chain thru."
  not_two_faced        | "It needs two-faced lines."
  no_line_to_wheel     | "It needs two-faced lines, or lines facing out."
  no_path_to_circulate | "It needs waves, or two-faced lines."
  not_one_runner       | "Each half of a line needs exactly one dancer who’s named."
  not_two_traders      | "Each line needs exactly two dancers who are named."
  wave_of_eight        | "This page can’t draw a wave of eight, though it’s good dancing."
  one_wave             | "This page can’t draw one wave between waiting couples, though it’s good dancing."
  no_circle            | "They can’t make a circle from here."
  no_corner            | "Not every boy has a girl on his corner, where they can see each other."
  no_partner           | "Not every boy has a girl for a partner, where they can see each other."
  out_of_order         | "The couples are out of order, and would have to pass each other."
  odd_amount           | "This page can’t follow that fraction of the call."
  unknown_call         | "This page doesn’t know that call, so it can’t follow the dancers."
  collision            | "They would run into each other."
}
