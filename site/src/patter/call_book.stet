// What each call means, and which ones will work next.
import ../dance/calls { Call, Step, Who }
import ../dance/perform { perform }
import ../reading/order { Order }
import ./sheet { Line, follow }
import ./standing { Standing }

// Returns each call that can be danced next. One that only some can do is offered for them.
pub fn possible_steps(now: Standing) -> List<Step> { Call.all.flat_map(call => offers(now, call)) }

fn offers(now: Standing, call: Call) -> List<Step> {
  // In lines, each name makes a different call of these.
  if call.reach == :along_lines and now.formation.is_in_lines() {
    return those_who_can(now, call, Who.all)
  }

  unnamed = now.step_for(Order { call })
  if unnamed.who == :everybody and can_dance(now, unnamed) { return [unnamed] }

  few: List<Who> = if now.formation.shape == :square { [:heads, :sides] } else { [:centers] }
  usual = those_who_can(now, call, few)
  if usual.is_empty() { those_who_can(now, call, Who.all) } else { usual }
}

// Boys or girls who'd bring their partners can't be given a call alone.
fn those_who_can(now: Standing, call: Call, names: [Who]) -> List<Step> {
  names
    .map(who => Step { who, call })
    .filter(step => now.step_for(Order { who: step.who, call }) == step and can_dance(now, step))
}

fn can_dance(now: Standing, step: Step) -> Bool {
  _ = perform(now.formation, step) catch _ { return false }
  true
}

// The book's pictures come from dancing its examples, so they can't disagree with the editor.
pub fn example(call: Call) -> Line { follow("{setup(call)}\n{saying(call)}")[1] }

table setup(call: Call) -> Str {
  :circle_to_a_line or :dive_thru or :allemande_left => "heads square thru"
  :trade_by                    => "heads square thru, pass thru"
  :bend_the_line               => "heads lead right, circle to a line, pass thru"
  :promenade                   => "right and left grand"
  :step_to_a_wave or :dosado_to_a_wave or :swing_thru => "heads square thru"
  :pass_the_ocean              => "heads lead right, circle to a line"
  :veer_left or :veer_right    => "heads square thru"
  :run or :trade or :circulate => "heads square thru, swing thru"
  :couples_circulate or :wheel_and_deal or :ferris_wheel => "heads square thru, veer left"
  _                            => ""
}

fn saying(call: Call) -> Text {
  if call.is_circle() { return "{call.title} a quarter" }
  if call == :ladies_chain { return "head ladies chain" }
  if call.needs_name() { return "boys {call.title}" }
  if call.reach == :across { "heads {call.title}" } else { call.title }
}

pub table meaning(call: Call) -> Str {
  :circle_left          => "Join hands and go clockwise, all the way around unless you say how far."
  :circle_right         => "Join hands and go counterclockwise."
  :forward_and_back     => "Three steps in and touch, three steps out and touch."
  :dosado               => "Go back to back around the one you face, and return."
  :pass_thru            => "Pass right shoulders with the one you face, and don’t turn around."
  :partner_trade        => "Change places with the one beside you, and face the other way."
  :u_turn_back          => "Turn halfway around where you stand."
  :california_twirl     => "The girl ducks under the boy’s arm as they trade places."
  :rollaway             => "The one on the right rolls across to the left. Also “half sashay”."
  :star_thru            => "A boy and a girl pass. He turns right, and she turns left."
  :right_and_left_thru  => "Facing couples pull by, then wheel around to face again."
  :ladies_chain         => "Two girls cross straight over, and the boys turn them to face back in."
  :square_thru          => "Pull by, turn in, and repeat. It’s four hands unless you say two or three."
  :lead_right           => "Facing couples each wheel out to their right."
  :circle_to_a_line     => "Two couples circle, and the inside one lets go to open into a line."
  :bend_the_line        => "Each half of a line turns to face the other half."
  :dive_thru            => "The outsides duck under the centers, who twirl to face back in."
  :trade_by             => "The centers pass thru while the ends trade."
  :four_ladies_chain    => "All four girls star across to the opposite boy."
  :dosado_partner       => "Face your partner, and go around back to back."
  :dosado_corner        => "Face your corner, and go around back to back."
  :swing_partner        => "Turn together, and end with the girl on the boy’s right."
  :swing_corner         => "Turn with your corner, who becomes your new partner."
  :allemande_left       => "Turn your corner by the left arm, and go back to your partner."
  :right_and_left_grand => "Go hand over hand until you meet again. Also “weave the ring”."
  :promenade            => "Walk as couples to the boy’s home, or say “halfway” or “outside halfway”."
  :step_to_a_wave       => "From eight chain thru, join right hands with the one you face. Also “make a wave”."
  :dosado_to_a_wave     => "From eight chain thru, dosado and go on to join right hands."
  :pass_the_ocean       => "From facing lines, pass thru, face your partner and step to a wave."
  :swing_thru           => "In waves, trade by the right hand, then by the left. Eight chain thru steps up first."
  :veer_left            => "From eight chain thru, each couple slides left and forward into a two-faced line."
  :veer_right           => "From eight chain thru, each couple slides right and forward into a two-faced line."
  :run                  => "In lines, swap spots with the other one in your half. Only the runner turns around."
  :trade                => "The two named in each line swap spots and turn around. Elsewhere, a partner trade."
  :circulate            => "In waves or two-faced lines, go forward one spot. Ends stay ends, and centers centers."
  :couples_circulate    => "In two-faced lines, each couple goes forward to the next couple’s spots."
  :wheel_and_deal       => "From two-faced lines or lines facing out, each couple wheels toward the other."
  :ferris_wheel         => "From two-faced lines, wheel and deal, but the couples facing in meet in the middle."
}
