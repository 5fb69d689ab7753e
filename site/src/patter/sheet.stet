// Follows the dancers through a script, a line at a time.
import ../dance/calls { Step }
import ../dance/formation { Formation, home }
import ../dance/obstacles { Obstacle }
import ../dance/perform { Performance, perform }
import ../reading/cues { Cue }
import ../reading/reader { Reading, read_line }
import ../reading/talk { calls_for, has_name, is_chatter, is_filler }
import ../reading/waiting { Name, is_fresh }
import ../reading/words { split }
import ./notes { Notes }
import ./standing { Standing, start }

// A call is `unreached` if one before it was refused.
pub type Outcome = danced(Performance) | refused(Obstacle) | unreached

// What came of the call at these bytes of a line.
pub data Entry { start: Size, end: Size, outcome: Outcome }

// `text` is the line as it was typed, and only what's `spoken` of it is read. Each cue of that
// `reading` has one of the `entries`, and `after` is what's drawn beside the line.
pub type Line {
  pub readonly text: Text,
  pub readonly notes: Notes,
  pub readonly reading: Reading,
  pub readonly entries: List<Entry>,
  pub readonly after: Standing?,
}
  claim stops_for_good(@entries)

// Once one call isn't danced, none of the rest is even tried.
spec fn stops_for_good(entries: [Entry]) -> Bool {
  every later in 0..entries.size {
    every earlier in 0..later {
      entries[earlier].outcome is :danced(_) or entries[later].outcome is :unreached
    }
  }
}

pub fn Line.spoken(self) -> Str { @notes.spoken }

pub fn Line.has_refusal(self) -> Bool { @entries.any(entry => entry.outcome is :refused(_)) }

pub fn Line.refusal(self) -> (Entry, Obstacle)? {
  for entry in @entries {
    if entry.outcome is :refused(obstacle) { return (entry, obstacle) }
  }

  none
}

pub fn Line.performances(self) -> List<Performance> {
  @entries.filter_map(entry => if entry.outcome is :danced(done) { some(done) } else { none })
}

pub fn Entry.beats(self) -> Int {
  if @outcome is :danced(done) { done.beats } else { 0 }
}

pub fn Line.beats(self) -> Int {
  claim result == beats_in([self])

  @entries.sum(entry => entry.beats())
}

pub spec fn beats_in(lines: [Line]) -> Int {
  lines.sum(line => line.entries.sum(entry => entry.beats()))
}

pub fn follow(script: Str) -> List<Line> {
  claim result.size == script.parts('\n').size
  claim every i in 0..result.size { result[i].text == script.parts('\n')[i] }

  // Each line is read with its notes blanked out, including one that began on a line above.
  claim every i in 0..result.size {
    result[i].notes.describes(result[i].text, i > 0 and result[i - 1].notes.is_open)
  }

  // So a script with no "[" is read just as it was typed.
  claim if not script.has('[') {
    every line in result { line.spoken() == line.text and not line.notes.is_open }
  }

  claim every i in 0..result.size {
    result[i].follows(standing_after(result[..i]), waiting_after(result[..i]))
  }

  claim every i in 0..result.size {
    result[i].heeds_only_speech(standing_after(result[..i]), waiting_after(result[..i]))
  }

  // A line of filler leaves everyone where they were.
  claim every i in 0..result.size {
    if is_filler(result[i].spoken(), is_fresh(waiting_after(result[..i]))) {
      identical(result[i].after, standing_after(result[..i]))
    }
  }

  // A line has a formation unless it, or a line above it, has an impossible call.
  claim every i in 0..result.size {
    (result[i].after is none) == (any above in 0..=i { result[above].has_refusal() })
  }

  // No call is tried below a line that has no formation.
  claim every i in 1..result.size {
    if result[i - 1].after is none { result[i].is_unreached() }
  }

  // A name waits only past a comma, and only if it's on that line or was already waiting.
  claim every i in 0..result.size { result[i].waits_fairly(waiting_after(result[..i])) }

  // So chatter with no name in it never starts a wait.
  claim every i in 0..result.size {
    if is_chatter(split(result[i].spoken())) and waiting_after(result[..i]) is none {
      result[i].reading.waiting is none
    }
  }

  var lines = List<Line>()
  for text in script.split('\n') {
    invariant every i in 0..lines.size {
      lines[i].follows(standing_after(lines[..i]), waiting_after(lines[..i]))
    }

    notes = Notes(text, lines.last() is some(above) and above.notes.is_open)
    lines.push(follow_line(text, notes, standing_after(lines), waiting_after(lines)))
  }

  lines
}

// For as many lines as two scripts are the same with their notes blanked out, they have the same
// calls, beats and pictures.
pub proof fn notes_change_nothing(one: Str, other: Str, count: Size) {
  require count <= min(follow(one).size, follow(other).size)
  require every i in 0..count { follow(one)[i].spoken() == follow(other)[i].spoken() }

  claim every i in 0..count { follow(one)[i].is_danced_like(follow(other)[i]) }

  if count > 0 { notes_change_nothing(one, other, count - 1) }
}

spec fn Line.is_danced_like(self, other: Line) -> Bool {
  identical(
    (@entries, @after, @reading.waiting),
    (other.entries, other.after, other.reading.waiting),
  )
}

// Returns where these lines leave the dancers, or none if they're stuck.
pub fn standing_after(lines: [Line]) -> Standing? {
  if lines.last() is some(line) { line.after } else { start }
}

pub fn waiting_after(lines: [Line]) -> Name? { (try lines.last()).reading.waiting }

// For each line, returns any name on it that takes a call further down, and what came of that call.
pub fn early_names(lines: [Line]) -> List<Entry?> {
  var names = List<Entry?>(), latest: (Size, (Size, Size))? = none
  for index, line in lines {
    names.push(none)
    if line.reading.answers_above and latest is some((above, (from, to))) {
      names[above] = Entry { start: from, end: to, outcome: line.entries[0].outcome }
    }

    if line.reading.name_bytes is some(bytes) { latest = (index, bytes) }
  }

  names
}

pub spec fn Line.is_unreached(self) -> Bool {
  every entry in @entries { entry.outcome is :unreached }
}

// What a line's words may do, given how the line above it ended.
spec fn Line.follows(self, before: Standing?, carried: Name?) -> Bool {
  opaque

  (not is_filler(@spoken(), is_fresh(carried)) or identical(@after, before))
    and @dances_only_what_it_says(is_fresh(carried))
    and joins_up(before?.formation, @entries, @after?.formation)
    and @waits_fairly(carried)
    and answers(@entries, read_line(@spoken(), carried: carried).cues)
}

// What comes of a line depends on nothing in it but what's spoken.
spec fn Line.heeds_only_speech(self, before: Standing?, carried: Name?) -> Bool {
  reading = read_line(@spoken(), carried: carried)
  identical((@entries, @after), dance(reading.cues, before)) and @reading.waiting == reading.waiting
}

spec fn Line.dances_only_what_it_says(self, is_named: Bool) -> Bool {
  every entry in @entries {
    if entry.outcome is :danced(done) {
      calls_for(split(@spoken()), is_named, done.step.call, done.step.quarters)
    }
  }
}

// Each call starts where the last one ended, and `last` is where they all lead.
spec fn joins_up(first: Formation?, entries: [Entry], last: Formation?) -> Bool {
  last == formation_after(entries, first) and every i in 0..entries.size {
    if entries[i].outcome is :danced(done) { formation_after(entries[..i], first) == done.before }
  }
}

spec fn formation_after(entries: [Entry], first: Formation?) -> Formation? {
  last = entries.last() else return first
  if last.outcome is :danced(done) { done.after } else { none }
}

spec fn answers(entries: [Entry], cues: [Cue]) -> Bool {
  entries.size == cues.size and every i in 0..cues.size { obeys(entries[i].outcome, cues[i]) }
}

// Whatever is danced is what was ordered. Boys or girls who are named may bring their partners.
spec fn obeys(outcome: Outcome, cue: Cue) -> Bool {
  :danced(done) = outcome else return true
  order = cue.order else return false
  done.step.call == order.call
    and done.step.quarters == order.quarters
    and (order.who is none | some(:boys | :girls) or order.who == done.step.who)
}

spec fn Line.waits_fairly(self, carried: Name?) -> Bool {
  name = @reading.waiting else return true
  split(@spoken()).last()?.text == ","
    and (has_name(split(@spoken()), name.who)
      or (carried is some(above) and above.who == name.who and @entries.is_empty()))
}

fn follow_line(text: Str, take notes: Notes, before: Standing?, carried: Name?) -> Line {
  claim result.text == text and result.notes == old notes
  claim (result.after is none) == (before is none or result.has_refusal())
  claim if before is none { result.is_unreached() }
  claim result.follows(before, carried)
  claim result.heeds_only_speech(before, carried)

  reading = read_line(notes.spoken, carried: carried)
  (entries, after) = dance(reading.cues, before)
  Line { text, notes, reading, entries, after }
}

// Returns what comes of each cue, and where they leave the dancers.
fn dance(cues: [Cue], before: Standing?) -> (List<Entry>, Standing?) {
  var now = before, entries = List<Entry>()
  for cue in cues {
    // Each call so far began where the one before it ended, and they lead to `now`.
    invariant joins_up(before?.formation, entries, now?.formation)

    outcome = if now is some(known) { attempt(known, cue) } else { Outcome.unreached }
    now = if outcome is :danced(done) { Standing.after(done) } else { none }
    entries.push(Entry { start: cue.start, end: cue.end, outcome })
  }

  (entries, now)
}

fn attempt(now: Standing, cue: Cue) -> Outcome {
  claim result is not :unreached
  claim obeys(result, cue)
  claim if result is :danced(done) { done.before == now.formation }

  order = cue.order else return :refused(:unknown_call)
  step = now.step_for(order)

  // The page can't dance two circles at once.
  if order.of_four and step.who == :everybody { return :refused(:unknown_call) }
  done = perform(now.formation, step) catch obstacle { return :refused(obstacle) }
  if order.begins_with is some(call) {
    _ = perform(now.formation, Step { call }) catch obstacle { return :refused(obstacle) }
  }

  :danced(done)
}
