import ../dance/calls { Reach, Step, Who }
import ../dance/formation { Dancer, Formation, home }
import ../dance/group { is_named }
import ../dance/perform { Performance }
import ../reading/order { Order }

// Where the dancers stand between calls, and who is `working`: those who take the next call if it
// names nobody, as the heads do in "Heads pass thru, partner trade".
pub data Standing { formation: Formation, working: Who }

pub const start = Standing { formation: home, working: :everybody }

// Decides who an order is for. Nothing else does: from here on, those in the step's `who` dance it.
pub fn Standing.step_for(self, order: Order) -> Step {
  unnamed = @takers(if order.of_four { :across } else { order.call.reach })
  who = if brings_partners(order) { unnamed } else { order.who else unnamed }
  across_corners = who == :everybody and @rolls_across_corners(order)
  Step { who, call: order.call, quarters: order.quarters, across_corners }
}

// Returns who takes a call that names nobody.
fn Standing.takers(self, reach: Reach) -> Who {
  match reach {
    :across if @formation.only_centers_face() => :centers
    :across | :in_place => @working
    :around | :along_lines | :whole_set => :everybody
  }
}

// "Gents swing your corner" is said to the boys, but they don't swing alone.
fn brings_partners(order: Order) -> Bool {
  order.who is some(:boys | :girls)
    and order.call is :swing_partner | :swing_corner | :allemande_left | :dosado_partner
      | :dosado_corner | :rollaway
}

// Girls who are already on the left roll on, past the boy across the corner.
fn Standing.rolls_across_corners(self, order: Order) -> Bool {
  order.who == :girls and order.call == :rollaway and @formation.is_sashayed_square()
}

pub fn Standing.after(done: Performance) -> Standing {
  Standing { formation: done.after, working: still_working(done) }
}

// Two couples who are named keep working until they come face to face with the other two.
fn still_working(done: Performance) -> Who {
  if done.step.who is :everybody | :boys | :girls { return :everybody }
  if done.step.call.reach == :along_lines { return :everybody }
  moved = Dancer.all.filter(dancer => done.moves[Int(dancer)] != :stand)
  if done.after.shape == :square {
    return if moved.all(dancer => is_named(done.after, dancer, :heads)) { :heads } else { :sides }
  }

  has_met_others = moved.any(dancer => {
    not done.after.is_in_line(dancer) and not done.after.stance(dancer).faces_in()
  })

  if moved.all(dancer => done.after.is_center(dancer)) and not has_met_others {
    :centers
  } else {
    :everybody
  }
}
