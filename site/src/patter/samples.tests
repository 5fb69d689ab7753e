import ../helpers/scripts { danced }
import ./endings { ends_at_home, suggest }
import ./sheet { follow }
import ./wording

test "one sample wants an ending, one is finished, and one needs mending" {
  expect suggest(Sample.saturday_night.patter()).size == 3
  expect ends_at_home(Sample.chicken_plucker.patter())
  expect follow(Sample.twister.patter()).find_where(line => line.has_refusal()) == 4
  expect not suggest(Sample.twister.patter().replace("Bend the", "Circle to a")).is_empty()
}

fn steps(sample: Sample) -> Text {
  danced(sample.patter()).map(done => "{wording.title(done.step)} {done.beats}").join(", ")
}

test "each sample is danced as these calls, in these beats" {
  saturday_night = """
    Circle left 16, Heads pass thru 4, Heads partner trade 4, Heads right and left thru 8,
    Heads lead right 6, Circle to a line 8, Pass thru 2, Bend the line 4, Ladies chain 6
    """
  chicken_plucker = """
    Heads square thru four 10, Dosado 6, Right and left thru 6, Dive thru 6, Centers pass thru 2,
    Right and left thru 6, Pass thru 2, Trade by 4, Allemande left 8, Right and left grand 10,
    Swing your partner 8, Promenade 8
    """
  expect steps(:saturday_night) == saturday_night.replace("\n", " ")
  expect steps(:chicken_plucker) == chicken_plucker.replace("\n", " ")
  expect steps(:twister) == "Four ladies chain 8, Sides star thru 6, Centers pass thru 2"
}
