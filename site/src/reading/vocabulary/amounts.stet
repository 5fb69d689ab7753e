// The words for how much of a call to dance.
part of vocabulary

const fourths = "quarter|quarters|fourths"

// These shorten the call that they follow. The "half" in "half sashay" or "half the night" doesn't.
pub const fractions: List<Phrase<Quarters>> = fraction_phrases("a|one quarter unless mile", 1)
  + fraction_phrases("one fourth", 1)
  + fraction_phrases("1/4|¼", 1)
  + fraction_phrases("one? half unless sashay|square|circulate|the|a|an|of|my|your|mile", 2)
  + fraction_phrases("1/2|½ unless sashay|square|circulate", 2)
  + fraction_phrases("{half} of? the? way", 2)
  + fraction_phrases("halfway", 2)
  + fraction_phrases("three {fourths} unless mile", 3)
  + fraction_phrases("3/4|¾", 3)

// After a pause it takes more to be sure, since "Circle left, halfway to Tulsa" is only talk.
fn fraction_phrases(said: Str, quarters: Quarters) -> List<Phrase<Quarters>> {
  (words, _) = said.cut_text(" unless ")
  phrases<Quarters>([
    ("go? round|around? just|about? {said}", quarters),
    ("{pause} go just|about? {said}", quarters),
    ("{pause} go? just|about? {words} round|around unless {to_a_line}", quarters),
  ])
}

// A half before this doesn't shorten a swing thru, but only tells the dancers how it goes.
pub const by_a_hand = Pattern("by the right|left")

// Only a square thru takes a count, or "promenade two by two" would stop halfway. With "round"
// after it, ", three quarters" is left to be read as a fraction.
pub const hands: List<Phrase<Quarters?>> = phrases<Quarters?>([
  ("one hand", 1),
  ("two hands?", 2),
  ("three hands|{fourths}?", 3),
  ("four hands?", 4),
  ("five|six hands?", none),
  ("seven|eight hands", none),
  ("{pause} go|count? em? two hands", 2),
  ("{pause} go|count? em? three hands", 3),
  ("{pause} go|count? em? four hands", 4),
  ("{pause} go|count? em? five|six|seven|eight hands", none),
  (",|— three {fourths} unless mile|round|around", 3),
  (",|— 3/4|¾ unless round|around", 3),
  (",|—? ( one hand? )", 1),
  (",|—? ( two hands? )", 2),
  (",|—? ( three hands|{fourths}? )", 3),
  (",|—? ( 3/4|¾ )", 3),
  (",|—? ( four hands? )", 4),
  (",|—? ( five|six|seven|eight hands? )", none),
])

// These ask for more than the whole of the call that they follow.
pub const repeats: List<Phrase<()>> =
  phrases<()>([("twice", ()), ("once and|n a {half} unless sashay", ())])
