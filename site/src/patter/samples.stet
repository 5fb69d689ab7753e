pub table Sample | title: Str {
  saturday_night | "Tulsa Saturday Night"
}

pub fn Sample.patter(self) -> Text {
  match self {
    :saturday_night => """
      Bow to your partner, corners all,
      Circle left around the hall.
      Heads pass through, now don’t be afraid,
      Wink at the wall and partner trade.
      Right and left thru and turn your Sue,
      Then lead to the right, that’s what you do.
      Circle to a line, you’re lookin’ fine,
      Pass thru and bend the line.
      Chicken in the bread pan pickin’ out dough,
      Star thru, then do-si-do.
      """
  }
}
