// Helpers that read a line, without dancing it.
import ../dance/calls { Call, Who }
import ../reading/cues { Cue }
import ../reading/order { Order }
import ../reading/reader { read_line }

pub fn find_cues(line: Str) -> List<Cue> { read_line(line).cues }

pub fn orders(line: Str) -> List<Order?> { find_cues(line).map(cue => cue.order) }

pub fn marked(line: Str) -> List<Text> {
  find_cues(line).map(cue => Text(line[cue.start..cue.end]))
}

pub fn only(line: Str) -> Order {
  [some(order)] = orders(line) else panic("expected one call")
  order
}

pub fn is_unknown(line: Str) -> Bool {
  find_cues(line) == [Cue { start: 0, end: line.size, order: none }]
}

// Reads the second of two lines.
pub fn orders_below(above: Str, line: Str) -> List<Order?> {
  read_line(line, carried: read_line(above).waiting).cues.map(cue => cue.order)
}

pub fn order_for(who: Who?, call: Call?) -> Order? { Order { who: try who, call: try call } }
