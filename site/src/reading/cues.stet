// Says which bytes of a line to highlight.
import ./order { Order }
import ./pattern { phrase_at }
import ./vocabulary
import ./words { Word }

// The bytes of a line that give a call. `order` is none if this page can't follow it.
pub data Cue { start: Size, end: Size, order: Order? }

// Returns the cue for an order whose words begin at `start`, and end just before `next`.
internal fn Cue.over(said: [Word], start: Size, next: Size, order: Order?) -> Cue {
  Cue { start: said[start].start, end: said[next - 1].end, order }
}

// Returns where the name at `start` begins and ends, without its comma.
internal fn bytes_of_name(said: [Word], start: Size) -> (Size, Size)? {
  proved require start < said.size
  claim never panics

  (_, size) = try phrase_at(vocabulary.dancer_names, vocabulary.opening_names, said, start)
  last = try said[start..start + size].last_where(word => word.text != ",")
  (said[start].start, last.end)
}
