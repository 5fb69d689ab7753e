import ../dance/calls { can_shorten }
import ../helpers/readings { orders }
import ../reading/order { Order }

test "the small print for any step reads back as that step" {
  who = Who.all[each(0..Who.all.size)]
  for call in Call.all.filter(it => it.reach != :whole_set or who == :everybody) {
    for quarters in 1..=4 {
      if not can_shorten(call, quarters) { continue }
      expect orders(title(Step { who, call, quarters }, must_name: true))
        == [Order { who, call, quarters }]
    }
  }
}

test "the small print for a rollaway across the corners names the girls, whoever was waiting" {
  step = Step { call: :rollaway, across_corners: true }
  expect title(step, must_name: each(false, true)) == "Girls rollaway"
}
