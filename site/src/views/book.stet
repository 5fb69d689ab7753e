import icons { Icon }
import ../dance/calls { Call }
import ../patter/call_book
import ../patter/wording
import ./broad_dialog { BroadDialog }
import ./dancers { Diagram }
import ./marked_line { MarkedLine }

pub view CallBook() {
  var is_open = false

  <button class="signboard" on.click={@is_open = true}>
    <Icon name={icons.book_open}/>"Call book"
  </button>
  if @is_open {
    <BroadDialog
      title="The call book"
      subtitle="Write these anywhere in a line. The talk around them is just for fun."
      on.close={@is_open = false}
    >
      <ul class="customs">
        <li>
          "To choose who dances, say "
          <b>"heads, sides, centers, ends, boys, girls"</b>
          " or "
          <b>"everybody"</b>
          " before a call. A line that ends in a comma carries its sentence on, so after “Heads, here we go,” the heads take the call on the next line."
        </li>
        <li>
          "Boys, girls or ends keep their call past a comma only if they begin the line or sentence, as in “Girls, U-turn back”. But “Boys, promenade” is for all eight. A name after “with the”, “meet the” or “face the” is just talk."
        </li>
        <li>
          "Two couples that you’ve named keep dancing until they meet the others, or you give a call for the whole ring. Outside the square, that’s only so for the four in the middle."
        </li>
        <li>
          "When only the centers are face to face, as after a dive thru, a call that’s danced with those you face is theirs unless you name someone."
        </li>
        <li>
          "If the centers make a square, as by a star thru, they’re still the centers until they leave it or all eight take a call. If they were the heads or the sides, they still are."
        </li>
        <li>
          "The calls from “step to a wave” on are for all eight. Only run, trade and circulate can be given to half the set, and just for that call. “Run” and “trade” are calls only straight after a name, but “Boys trade and run” is both."
        </li>
        <li>
          "Right-hand waves can pass thru, right and left thru, square thru or right and left grand, and can swing as if they hadn’t stepped to the wave. Two-faced lines can promenade. The page can’t draw a wave of eight, or one wave between waiting couples."
        </li>
        <li>
          "A second “ladies rollaway” in a circle takes each girl on past the boy on her left, across the corner."
        </li>
        <li>"In a swing or a dosado, “your” can be left out before “corner” or “partner”."</li>
        <li>
          "Some calls that aren’t in this book stop the dancers, such as “left swing thru”, “step to a left-hand wave”, “split circulate”, “couples trade”, “separate”, and a ladies chain “to the right” or “to the left”. So does “twice” or “once and a half” straight after any call but a swing."
        </li>
        <li>
          "Whatever is in square brackets is a note to yourself, [like this], which is shown in gray and never danced. It can cover several lines, and with no “]” it runs to the end of the script."
        </li>
        <li>
          "Couples 1 and 3 start as the heads. Boys are squares, girls are circles, and a nose shows which way each one faces."
        </li>
      </ul>
      <div class="pages">
        for call in Call.all { <Definition call={call}/> }
      </div>
    </BroadDialog>
  }
}

view Definition(call: Call) {
  line = call_book.example(call)
  done = line.performances().first() else return

  <article id="book-{call.name}">
    <h3>{wording.capitalized(call.title)}</h3>
    <p class="meaning">{call_book.meaning(call)}</p>
    <div class="change">
      <Diagram formation={done.before}/>
      <Icon name={icons.move_right}/>
      <Diagram formation={done.after}/>
    </div>
    <p class="example"><MarkedLine line={line}/>" "<small>"{done.beats} beats"</small></p>
  </article>
}
