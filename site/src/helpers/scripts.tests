// Helpers that follow a script, and the figures that many tests begin with.
import ../dance/calls { Who }
import ../dance/obstacles { Obstacle }
import ../dance/perform { Performance }
import ../patter/sheet { Outcome, follow }
import ./sketch { sketch }

pub const to_box = "Heads square thru"
pub const to_lines = "Heads lead right, circle to a line"
pub const to_waves = "Heads square thru, step to a wave"
pub const to_two_faced = "Heads square thru, right and left thru, veer to the left"
pub const to_the_dive = "Heads square thru, right and left thru, dive thru"

// The picture after "Girls U-turn back".
pub const girls_facing_out = "G3^ B3v / B4> G2> / G4< B2< / B1^ G1v"

// The picture after `to_two_faced`.
pub const two_faced = "B1> B2> / G3> G2> / G4< G1< / B4< B3<"

pub fn drawn(script: Str) -> List<Text> {
  follow(script).map(line => line.after.map(it => sketch(it.formation)) else "nothing")
}

pub fn beats(script: Str) -> List<Int> { follow(script).map(line => line.beats()) }

pub fn outcomes(script: Str) -> List<Outcome> {
  follow(script).flat_map(line => line.entries.map(entry => entry.outcome))
}

pub fn danced(script: Str) -> List<Performance> {
  follow(script).flat_map(line => line.performances())
}

pub fn dancers(script: Str) -> List<Who> { danced(script).map(done => done.step.who) }

// Returns the words that are underlined, and why.
pub fn underlined(script: Str) -> List<(Text, Obstacle)> {
  follow(script).filter_map(line => {
    line.refusal().map(((entry, obstacle)) => (Text(line.text[entry.start..entry.end]), obstacle))
  })
}

// Returns why a call is underlined after a figure.
pub fn refusal(figure: Str, call: Str) -> Obstacle {
  script = "{figure}\n{call}"
  [(words, obstacle)] = underlined(script) else panic("expected one refusal")
  expect words == call and drawn(script)[1] == "nothing"
  obstacle
}
