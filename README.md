# Square Dance Patter Writer

A script editor for square dance callers. Write your patter, and the page finds the calls in it, follows eight dancers through them, and draws the formation beside each line. It runs in the browser with no server. It's written in Stet, whose pages are experimental.

    stet run --watch    # serves it on this computer, and prints the address
    stet test           # runs the tests, some of them in Chromium, in about three minutes
    stet test --scripts # also gives Chromium's own Undo and Redo commands, which needs Python
    stet prove          # proves the claims
    stet release        # writes the site to site/dist

## Using it

- **Write.** Calls are highlighted, with their beats and a running total. One that the dancers can't do is underlined in red, with the reason. A name that takes a call on a later line is marked as that call is.
- **Leave yourself notes** in square brackets. They're gray, and nobody dances them.
- **Watch.** The dance floor follows your caret. **Dance** plays the script at your tempo, and a line's picture plays just that line.
- **Find a way home** offers up to three short endings, in rhyme. They aren't always the shortest possible.
- **What can they do next?** lists the calls that will work at the end of the script, and the **Call book** shows all 38 that the page knows.
- **Undo** takes back a run of typing or a run of deleting. It's emptied by opening another script, or when another tab changes these words. Ctrl+Z, and Ctrl+Shift+Z or Ctrl+Y, do just what the Undo and Redo buttons do, wherever you last clicked. In the title they're for the title alone, and with a dialog open they do nothing. The browser's own Undo and Redo commands never change the patter.
- Scripts are saved in this browser, and can be printed or downloaded.

## How it reads and dances

The brief leaves these open, so the page decides them.

- A call's own words are never read across a line break, nor across punctuation unless a rule below says so. One hyphen counts as a space, and two or more together as a dash. Capitals, "thru" or "through" and "4" or "four" make no difference.
- A sentence ends at ".", "!", "?", ";" or "…", unless that comes straight after a name, as in "Heads! Pass thru". Other marks, such as a dash, a colon or a slash, only end a clause.
- "Heads", "sides", "centers" or "everybody" at the start of a clause takes the sentence's next call, whatever chatter comes between, unless someone else is named first. A bare "all", as in "Heads, y'all pass thru", isn't someone else, but "all join hands" at the start of a clause is "everybody join hands". Anywhere else, and for "ends", "boys" and "girls", the name has to come right before the call. Talk that's worded just like a name or a call is taken for one, so the highlight and the small print under each line show how it was understood.
- When "boys", "girls" or "ends", or another name for them, begins its line or sentence, one comma, colon, dash or "!" straight after it makes no difference. So "Girls, U-turn back" turns only the girls, and "Ladies, chain" and "Boys, run" are calls, but "Come on, boys, U-turn back" is for all eight. The one exception is "Boys, promenade", which is for all eight with any mark, and by any name for the boys.
- A name straight after "with the", "meet the" or "face the" is filler. It takes no call, and neither starts nor ends a wait. Its words still count where they're a call's own, as in "with the outside ladies chain" or "with the sides the same".
- Any name for half the set, then "and" or "and the", then any name for the other half, is everybody, as in "heads and side couples". So are "head and side couples" and "inside and outside couples", in either order. "Inside couples" are the centers, and "outside couples" the ends. A name that the page can't follow waits as "heads" does, and stops the dancers at the call that it takes. Such names are "first couple", "head couple", "center boys", "the other two couples", and "head" or "side" before "lady", "gent", "girl" or "boy".
- "Couples 1 and 3" are the heads, and "couples 2 and 4" the sides. Any other two couples by number are a name that the page can't follow. In a name, "1st" to "4th" are "first" to "fourth", a "#" before a couple's number makes no difference, and two numbers may come in either order. Without the word "couples", "one and two" and the like are only counting if a mark, "and", another number, "ladies" or "girls" comes next.
- "Roll away", "turn back", "run" and "trade" are calls only straight after a name, and not after a bare "all". A name that reaches past its comma does so here too, as in "Heads, turn back". "Run to the middle" or "to the center" is filler even there, and "trade by" is always itself.
- "And run" or "and then run" straight after a named trade, with no mark between, is a run for the same dancers, as in "Boys trade and run". It's filler after a partner trade or any other call, and so is "and run to the middle" or "to the center".
- "Rollaway, with a half sashay" is one call, with a comma or a dash, and so is "Rollaway, half sashay". Any other call that's said again is danced again.
- Boys or girls who are told to swing or roll away bring their partners. An allemande left, or a dosado with a corner or partner, takes all eight in the same way.
- When the girls are named for a rollaway of all eight, in a square facing in with every girl on her couple's left, each changes places with the boy on her left, across the corner. So a second "ladies rollaway" in a circle takes her on to the next boy, and its small print names the girls. In any other rollaway, the one on the right of each couple rolls.
- A line that ends in a comma carries its sentence on, so a name that's still waiting takes its call on the next line, by those same rules. Any other line ending, or a blank line, ends the wait. "Ends", "boys" and "girls" never wait through chatter or past the end of a line. Only names are carried, so a fraction has to be on its call's line. A line that the page adds below a waiting name says who it's for, even if that's everybody.
- Two couples who are named take the following calls too, as in "Heads pass thru, partner trade". That lasts until they face the other two, someone else is named, or a call is for the whole ring. Outside the square, it holds only for the four in the middle. It doesn't hold for the calls under "Waves and two-faced lines".
- When the centers are face to face with each other, and none of the other four is with anyone, a call that names nobody goes to the centers if it's danced with those you face, as in "Dive thru, pass thru". It's then just as if "centers" had been said. Those calls are dosado (but not with a corner or partner), pass thru, star thru, right and left thru, ladies chain, square thru and lead right. "Everybody pass thru" there is refused.
- In the square, the heads are whoever stands in the head positions. Elsewhere they're couples 1 and 3. A square has no centers or ends.
- But when a call for the four centers ends in a square, as a star thru can, "centers" goes on meaning those four, and "ends" the others. If those four are couples 1 and 3, or 2 and 4, "heads" and "sides" go on by couple number. This lasts until they leave the square or all eight take a call. The small print, next calls and endings name dancers the same way.
- A circle goes all the way around, and a square thru is four hands, unless you say otherwise. After a comma or a dash, a fraction needs "go" before it or "round" after it, but a square thru's "three quarters" or "3/4" needs neither. A count that's alone in round or curly brackets, as in "square thru (3)", is the square thru's count.
- "Twice" or "once and a half" straight after any call but a swing, or after its count or fraction, stops the dancers at that call.
- "Circle four" goes to whoever would take a pass thru. If that's everybody, it stops the dancers, since the page can't dance two circles at once.
- A promenade goes all the way or halfway, and a quarter or three quarters is refused. "Outside", "the outside", "the outside ring", "around the ring" and the like may come before the fraction. After other talk, as in "promenade that gal halfway", the fraction is filler.
- After "swing" or "dosado", "corner" and "partner" mean the same with or without "your". But without it, "partner trade" is always a trade, as in "dosado partner trade". Other words, such as "honey", still need "your" or "that".
- "Partner" and "corner" go by where dancers stand now, and can't be behind them. A dosado leaves everyone where they were, and any other call around the set ends with the couples squared up on the nearest side. A promenade ends at the boy's home, and is refused if the couples are out of order.
- Beats are a usual timing for each call, plus two to step in from the square. Filler takes none, since it's said over the dancing.
- Some common calls that the page can't dance, such as "spin the top", stop the dancers as an impossible call does. So does any ladies chain "to the right" or "to the left", if those words come straight after the call. "Four ladies chain to the right and left grand" is two calls. These stop them too:
  - "separate", but not "separate ways", and "cross trail", "allemande right" and "zoom";
  - "split two", "split that couple", "split the outside" or "outsides", and "round" or "around" before "one to a line" or "two to a line";
  - "chain back", "chain 'em back", "chain them back" and "right and left back", unless their words are part of a known call, as in "ladies chain back";
  - "left swing thru", "cross run", and a "split", "box", "half", "reverse" or "cross over" circulate;
  - "couples trade" and "couples run", even in "head couples trade";
  - "heads the same" and "sides the same", with or without "do";
  - "circle four", "circle up four", "circle half" and "circle halfway", unless their words are part of a known call.

### Notes

- A note begins at "[" and ends at the next "]", on that line or a later one. If there's none, it runs to the end of the script. Another "[" inside it is just part of the note.
- Nothing in a note is a call, a name, a count or a fraction. It's never highlighted or underlined, even in the middle of a call that is.
- The rest is read as if the note, with its brackets, were spaces. Its line breaks still count, so a line that's all note is like a blank line, and ends a name's wait.
- A note is shown in gray. It's saved, printed and downloaded as it was typed.
- Round and curly brackets don't make a note, and a "]" outside a note is read as ")" is. So "square thru (3)" is three hands, but "square thru [3]" is four.
- If the script ends in a note that's still open, the page closes it with a "]" before it adds an ending or a next call. Those go below the note, where they're danced.

### Waves and two-faced lines

| Call | Beats | Where it's danced from |
|-|-|-|
| Step to a wave, or "make a wave" | 2 | Eight chain thru. In waves it moves nobody, and takes no beats |
| Dosado to a wave | 6 | Eight chain thru. If it's with "your corner" or "your partner", that has to be who they face |
| Pass the ocean | 4 | Facing lines |
| Swing thru | 6 | Waves, or eight chain thru, where they step to a wave at no extra beats |
| Veer left or right | 2 | Eight chain thru |
| Run | 4 | Lines, facing any way, with exactly one named dancer in each half of a line |
| Trade | 4 | Lines, facing any way, with exactly two named dancers in each. Outside lines it's their partner trade |
| Circulate | 4 | Waves or two-faced lines. "Couples circulate" needs two-faced lines, and all eight |
| Wheel and deal | 4 | Two-faced lines, or lines facing out |
| Ferris wheel | 6 | Two-faced lines |

- From anywhere else they're underlined, with what the call needs.
- "Half by the right" or "half by the left" after a swing thru is filler, however the half is said.
- In a step to a wave, "make a wave" or a dosado to a wave, "into" is the same as "to", and "an ocean wave" as "a wave". "Right-hand" may come before "wave" or "ocean wave", and changes nothing. "Left-hand" there stops the dancers, as a call that the page doesn't know. In the dosado, "all the way around" or "all the way round" may come just before the "to", with no mark between.
- Only run, trade and circulate can be given to half the set, and that name doesn't carry to the next call, except in "trade and run". Any of these calls that names nobody is for all eight.
- From right-hand waves, all eight can pass thru, right and left thru, square thru or right and left grand just when they could from the eight chain thru that steps to those waves, with the same result and beats. A swing that can't be danced from those waves is danced as from that eight chain thru, if it can be.
- From two-faced lines, right-hand or left-hand, all eight promenade as they would from facing lines with each couple on the same two spots. The finish and the beats are the same, and so is any refusal.

### Limits

A wave of eight, as from a swing thru in facing lines, is good dancing that the page can't draw. So is one wave between waiting couples, as in "Heads pass the ocean". The dancers stop there, with a reason that says so.

In each of these the picture may not be what the caller meant.

- Any other call or change to a call that the page doesn't know is read as filler, and isn't highlighted. Such calls are "courtesy turn", "extend", "hinge", "circle into a line", "circle slowly left" and "four gals chain". Such changes are "a third", "over and back", the "half" in "half swing thru" or "promenade a half", and the "left" in "boys run left".
- A count in other words is dropped, so "square thru, go three", "square thru 3/4ths" and "3/4 square thru" are four hands.
- No other wording makes a wave. "Step up to a wave" and "make a left-handed wave" are filler, and "dosado, all the way around to a wave" is a plain dosado.
- Left-hand waves that are told to "step to a right-hand wave" stay as they are.
- A mark or a word in the way makes filler of "Sides, do the same", "Heads! Turn back", "Centers: trade", "four ladies, chain", the "run" in "boys trade, and run", and the "twice" in "star thru, twice" or "square thru four hands around twice".
- A name can be lost, so that all eight dance. That's so in "Boys only U-turn back", "Now girls, U-turn back", "Heads, wave at the girls and partner trade", "Side two partner trade" and the trade of "Heads pass thru, y'all partner trade". A line that's all note ends a name's wait too.
- Couples' numbers mean the heads or the sides, and go by position when those do. So "Circle left a quarter, couples 1 and 3 pass thru" moves couples 2 and 4.
- After a rollaway at home, a boy's own girl is both his partner and his corner for a swing, but a right and left grand starts with the girl on his right.

These are good dancing, but are underlined.

- "Circle left a quarter, heads promenade" is a collision, since heads who promenade all the way aim for home.
- "Right and left grand, go halfway round" is taken for half of that call.
- After "ends star thru" from facing lines, a partner trade or rollaway is refused for all eight, though the ends and the centers can each be given it.

The page has these limits too.

- Delete doesn't ask first, and its Undo is gone within 15 seconds, or on a reload. If the saved scripts can't be read, the samples appear with no notice.
- Dance plays from the end of the caret's line, so it skips the first line of a script that's just been opened.

## The rules that it keeps

What's **proved** holds for every script, unless the page panics or never finishes. What's **only tested** has been tried on examples. These are only tested, and every rule below leans on them:

- **Hearing the calls:** how a line is split into words, which wordings the page knows, and that each call, name and fraction on a line is heard, once and in order. So are when a name starts to wait, and which call it takes.
- **Dancing them:** which calls are refused, where each takes the dancers, and its beats. So is who takes a call that names nobody, or that names the boys or girls. The tests use formations worked out by hand, and figures that callers know come out even. No caller has reviewed the page.
- **Showing them:** the pictures, highlights, totals, dance floor and dialogs.

REVIEWS.md has what reviews found in these. Whatever of that still holds is under "Limits".

### Every formation holds all eight dancers on separate spots

- **Checked** each time a formation is made, and **proved** of every formation, so no code can skip the check.
- **Tested:** every call is tried from all 75,264 formations that the calls can reach. None is refused for a collision but a promenade, or a circulate for the heads, sides, boys or girls.

### The words inside a note never change a picture or a beat

- **Proved:** each note, with its brackets, is turned into spaces before the script is read. Its line breaks stay, and nothing else is changed. Two scripts that are then the same have the same calls, beats and formations. A script with no "[" is read just as it was typed.
- **Only tested:** that making a note longer or shorter changes nothing, and that a note is never highlighted or underlined. Its gray was checked by eye.

### Filler words never move anyone

Filler is whatever isn't a wording that the page knows, so a real call in other words is filler too.

- **Proved:**
  - A line with no call in it leaves everyone where they were. Words such as "run" and "turn back" count as calls only after a name, as "How it reads and dances" says.
  - A call is danced only if its words are on that line, and is shortened only if the count or fraction comes straight after them. A name is read only if it's on that line, or was left waiting.
  - Swapping one stretch of plain words for another, or adding some at the end of a line, doesn't change that line's calls, names or fractions. A plain word is one that the page never listens for. "Hurry" is plain, but "the", "and", "go" and punctuation aren't.
  - A name waits for the next line only if its line ends in a comma. The boys, girls and ends never wait, and chatter with no name never starts a wait.
  - A name that's already waiting through chatter, as in "Heads, hurry up,", goes on waiting past another line of it. That line has to end in a comma, and have no call, name or end of a sentence.
- **Other chatter can change the dance,** and is only tested. It can split a call, as in "circle slowly left", or part a call from its name or count. A word after the comma of "Heads," at the end of a line ends their wait, so the next line's call may go to all eight.

### No formations are drawn past an impossible call

- **Proved:** a line has a formation exactly when no call on it, or above it, is refused. That formation is where its calls lead, each starting where the last one ended. After a refused call, no other is danced or counted in the beats, even on the same line.
- This covers only the calls that the page hears. It goes on drawing past one that it takes for filler.

### Any suggested ending returns each dancer to their starting place and partner

- **Checked** for each ending, by having the page dance the whole script again with the ending on it.
- **Proved:** no ending is offered without passing that check, and "home" means each dancer's own spot, with their own partner alongside. An ending keeps all that you wrote. The lines that are offered are the last lines of the new script, with the calls, beats and formations that they'll have there.
- **Only tested:** that nothing else is added but a line break, and a "]" to close an open note. That an ending is found is only tested too. One of nine calls at most is found from each of the 10,112 kinds of formation, except at home, and from each way that the centers can have made one that's a square. Formations of one kind differ only in how the set is turned, and which couple is counted first.

### A run or trade in lines, or a swing thru from waves, keeps everyone in their own line

- **Proved:** whenever one of these is danced from lines that face any way, all eight end in the line that they began in.
- **Only tested:** where in that line they end. Run and trade are compared with a plain model of their definitions, for every name and every way that lines can face.

### A square keeps its centers

- **Proved:** if a call that isn't for all eight ends in a square, its centers are just those who were the centers before that call.
- **Only tested,** from every kind of formation: that a call for all eight leaves a square with no centers, who "heads" and "sides" then mean, and that those who are named are the ones who dance.

### The rest

- **Proved:** adding, saving or deleting one script leaves the others on the list as they were, and a new script never takes another's place.
- **Only tested:** that the page saves or deletes the script that's open, and keeps the list in the browser. So are Undo and "What can they do next?". The Undo keys, the browser's own Undo, and that typing goes where the caret is, are tested in Chromium alone. A promenade from each of the 1,536 two-faced lines is compared with the one from its facing lines.

## The code

All of it is in site/src. The first three folders have no vars or views.

| Folder | What it has |
|-|-|
| dance/ | The floor, formations, each dancer's part in each call, and the search |
| patter/ | Finding notes, reading calls from text, following a script, rhymes, endings, edits and saved scripts. talk.stet defines the words that the claims use, and proofs/ has the longer proofs |
| motion/ | The paths that dancers are drawn along, and the timeline |
| state/ | The open script, and playback |
| views/ | The editor, the dance floor and the dialogs |

The page uses Stet's look, icons, dialog, menus, toasts, tooltips and extra/undo. It leaves out these:

- extra/code_view's `CodeField`, whose lines don't wrap and have no place for a picture beside them.
- extra/data_table, since the script's rows lie under one text field, and the call book is a set of pictures.
- widgets/shortcuts, since the only keys are Undo and Redo, which in a text field it leaves to the browser.
