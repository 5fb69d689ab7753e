import ../dance/calls { can_shorten }
import ./reader { Order, read_line }

test "the small print for any step reads back as that step" {
  who = Who.all[each(0..Who.all.size)]
  for call in Call.all.filter(it => it.reach != :whole_set or who == :everybody) {
    for quarters in 1..=4 {
      if not can_shorten(call, quarters) { continue }
      cues = read_line(title(Step { who, call, quarters }, must_name: true)).cues
      expect cues.map(cue => cue.order) == [Order { who, call, quarters }]
    }
  }
}
