import ./endings { ends_at_home, suggest }
import ./sheet { follow }

test "one sample wants an ending, one is finished, and one needs mending" {
  expect suggest(Sample.saturday_night.patter()).size == 3
  expect ends_at_home(Sample.chicken_plucker.patter())
  expect follow(Sample.twister.patter()).find_where(line => line.has_refusal()) == 4
  expect not suggest(Sample.twister.patter().replace("Bend the", "Circle to a")).is_empty()
}
