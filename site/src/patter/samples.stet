// The scripts that a new visitor finds on the shelf.
pub table Sample  | title: Str {
  saturday_night  | "Tulsa Saturday Night"
  chicken_plucker | "The Chicken Plucker"
  twister         | "Twister in the Barn (needs mending)"
}

pub fn Sample.patter(self) -> Text {
  match self {
    :saturday_night => """
      Bow to your partner, corners all,
      Circle left around the hall.
      Heads pass through, now don’t be afraid,
      Wink at the wall and partner trade.
      Right and left thru and turn your Sue,
      Then lead to the right, that’s what you do.
      Circle to a line, you’re lookin’ fine,
      Pass thru and bend the line.
      Two ladies chain, now let ’em go,
      Chicken in the bread pan pickin’ out dough.
      """
    :chicken_plucker => """
      Heads square thru four hands around,
      Dosado with the one you found.
      Right and left thru and turn the hen,
      Dive thru, centers pass thru, and do it again.
      Right and left thru, let the feathers fly,
      Pass thru, and then trade by.
      Allemande left with your left hand,
      Here we go with a right and left grand.
      Meet your honey and swing your own,
      Promenade home to Oklahom’.
      """
    :twister => """
      Four ladies chain, there’s a storm on the way,
      Sides star thru and cover the hay.
      Pass thru, now the sky’s gone green,
      Biggest old funnel that you ever seen.
      Bend the line and hold on tight,
      Pass thru, partner trade, say good night.
      """
  }
}
