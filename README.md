# Square Dance Patter Writer

This is an editor for patter, the rhyming talk in which a square dance caller gives the calls. It finds the calls, follows eight dancers through them, and draws their formation beside each line. It counts the beats, underlines a call that the dancers can't do, and can suggest an ending that brings everyone home.

It runs in the browser with no server, and is written in Stet, whose pages are experimental.

## Try it

Run this in the project's folder, and open the address that it prints.

    stet run --watch

Click **New**, and write this figure.

    Heads square thru four hands around,
    Right and left thru with the ones you found.

The page highlights "Heads square thru four hands" and "Right and left thru", which take 10 beats and 6. It draws this beside the second line, where B1> is boy 1 facing right and G4< is girl 4 facing left.

    B1> G4< B2> G1<
    G3> B4< G2> B3<

The summary says "Not home yet". Click **Find a way home**, and then **Use ending 1**. The page adds these lines and dances them, and the summary says "Everybody’s home", after 46 beats in all.

    Right and left thru while the sky is blue
    Allemande left, now quick and deft
    Promenade home where the buffalo roam

## What is proved, and what is only tested

What's **proved** holds for every script, unless the page panics or never finishes. What's **only tested** has been tried on examples. No caller has reviewed the page.

### Proved

- **Every formation holds all eight dancers on separate spots.** That's checked each time one is made, and no code can skip the check.
- **Filler never moves anyone.** Filler is any wording that the page doesn't know, so a real call in other words is filler too.
  - A line with no call in it leaves everyone where they were.
  - A call is danced only if its words are on that line, and is shortened only by a count or fraction straight after them. A name is read only if it's on that line, or was left waiting.
  - Swapping one stretch of plain words for another, or adding some at the end of a line, doesn't change that line's calls, names or fractions. A plain word is one that the page never listens for, such as "hurry", but not "the", "and", "go" or a mark.
  - A name waits for the next line only if its line ends in a comma. The boys, girls and ends never wait, and chatter with no name never starts a wait.
  - A name that's waiting through chatter goes on waiting past any line that ends in a comma and has no call, name or end of a sentence.
- **The words inside a note never change a picture or a beat.** Each note is turned into spaces before the script is read, and nothing else is changed. Scripts that are then the same have the same calls, beats and formations.
- **No formations are drawn past an impossible call,** if the page hears that call. A line has a formation exactly when no call on it or above it is refused, and that formation is where its calls lead, one after another. After a refused call, no other is danced or counted.
- **Any suggested ending returns each dancer to their starting place and partner.** The page checks each one by dancing the whole script again, and offers none that fails. An ending keeps all that you wrote, and is shown with the calls, beats and formations that it'll have there.
- **A run, a trade or a swing thru from lines** leaves everyone in their own line.
- **A square keeps its centers.** If a call that isn't for all eight ends in a square, its centers are those who were the centers before.
- **Adding, saving or deleting one script** leaves the others on the list as they were, and a new script never takes another's place.

### Only tested

Every proof leans on the first three of these.

- **Hearing the calls** covers splitting a line into words, which wordings are known, hearing each once and in order, when a name starts to wait, and which call it takes. Chatter can split a call, or part it from its name or count.
- **Dancing them** covers who takes a call, whether it's refused, where it leads, and its beats. The tests use formations worked out by hand, figures that callers know come out even, and a plain model of run and trade. Every call is tried from all 75,264 formations that can be reached, and only a promenade, or a circulate for the heads, sides, boys or girls, ever collides.
- **Showing them** covers the pictures, highlights, totals, dance floor and dialogs.
- **An ending of nine calls at most is found** from each of the 10,112 kinds of formation but home. Those of one kind differ only in how the set is turned, and which couple is counted first. An ending adds only its own lines, and any "]" that an open note needs.
- **A note's length changes nothing,** and a note is never highlighted. Its gray was checked by eye.
- **Saving the open script, Undo and "What can they do next?"** are tested too. The Undo keys, the browser's own Undo and typing at the caret are tested in Chromium alone.

## The rules

Talk that's worded just like a name or a call is taken for one, so the highlights and the small print under each line show how it was understood.

### The page

- Each line shows its beats and a running total. An impossible call is underlined in red, with the reason. A name that takes a call on a later line is marked as that call is.
- The dance floor follows your caret. **Dance** plays the script at your tempo, and a line's picture plays just that line.
- **Find a way home** offers up to three short endings, in rhyme. They aren't always the shortest possible.
- **What can they do next?** lists the calls that will work at the end of the script, and the **Call book** shows all 38 that the page knows.
- A line that the page adds below a waiting name says who it's for, even if that's everybody.
- Scripts are saved in this browser, and can be printed or downloaded.
- **Undo** takes back a run of typing or a run of deleting. It's emptied by opening another script, or when another tab changes these words.
- Ctrl+Z, and Ctrl+Shift+Z or Ctrl+Y, do just what the Undo and Redo buttons do, wherever you last clicked. In the title they're for the title alone, and with a dialog open they do nothing. The browser's own Undo and Redo commands never change the patter.

### Words and marks

- Capitals, "thru" or "through", and "4" or "four" make no difference. One hyphen counts as a space, and two or more together as a dash.
- A sentence ends at ".", "!", "?", ";" or "…". Other marks only end a clause.
- A call and its count or fraction are never read across a line break, nor across a mark unless a rule below says so.

### Notes

- A note begins at "[" and ends at the next "]", on that line or a later one, or else at the end of the script. Another "[" inside it is just part of the note.
- The script is read as if each note, with its brackets, were spaces. Its line breaks still count, so a line that's all note is a blank line.
- A note is gray, and is never highlighted or underlined, even in the middle of a call. It's saved, printed and downloaded as it was typed.
- Only square brackets make a note, so "square thru (3)" is three hands, but "square thru [3]" is four. A "]" outside a note is read as ")".
- If the script ends in an open note, the page closes it with a "]" before it adds an ending or a next call below.

### Who a name means

- In the square, the heads are whoever stands in the head positions, and elsewhere they're couples 1 and 3. "Couples 1 and 3" always means the heads, and "couples 2 and 4" the sides. "Inside couples" are the centers, and "outside couples" the ends.
- A square has no centers or ends, unless a call for the four centers made it, as a star thru can. Then "centers" goes on meaning those four and "ends" the others, until they leave the square or all eight take a call. If those four are couples 1 and 3, or 2 and 4, "heads" and "sides" go by couple number for as long. The small print, next calls and endings name dancers the same way.
- Any name for half the set, then "and" or "and the", then any name for the other half, is everybody. So are "head and side couples" and "inside and outside couples", in either order.
- A name that the page can't follow stops the dancers at the call that it takes. Such names are any other two couples by number, "first couple", "head couple", "center boys", "the other two couples", and "head" or "side" before "lady", "gent", "girl" or "boy".
- In a name, "1st" to "4th" are "first" to "fourth", a "#" before a couple's number makes no difference, and two numbers may come in either order. Without the word "couples", "one and two" and the like are only counting if a mark, "and", another number, "ladies" or "girls" comes next.
- A name straight after "with the", "meet the" or "face the" is filler, so it takes no call and neither starts nor ends a wait. Its words still count where they're a call's own, as in "with the outside ladies chain" or "with the sides the same".

### Which call a name takes

Any name takes a call that comes right after it, and some reach further.

- At the start of a clause, "heads", "sides", "centers", "everybody" or a name that the page can't follow waits through any chatter for the sentence's next call, unless someone else is named first. A mark straight after it doesn't end the sentence, as in "Heads! Pass thru".
- At the start of a line or a sentence, a name for the boys, girls or ends reaches past one comma, colon, dash or "!". So "Girls, U-turn back" turns only the girls, and "Ladies, chain" and "Boys, run" are calls, but "Come on, boys, U-turn back" is for all eight. So is "Boys, promenade", with any mark and by any name for the boys.
- A line that ends in a comma carries its sentence on, so a name that's still waiting takes its call on the next line. Any other line ending, or a blank line, ends the wait. The boys, girls and ends never wait past the end of a line.
- "All" counts for less than "everybody". It doesn't wait through chatter, and by itself it doesn't end another name's wait, so "Heads, y'all pass thru" is for the heads. Only "all join hands", at the start of a clause, is read as "everybody join hands" is.

### Who dances

- Two couples who are named take the following calls too, as in "Heads pass thru, partner trade". That lasts until they face the other two, someone else is named, or a call is for the whole ring. Outside the square, it holds only for the four in the middle.
- When the centers are face to face with each other, and none of the other four is with anyone, a call that names nobody goes to the centers if it's danced with those you face. So "Dive thru, pass thru" is just as if "centers" had been said, and "Everybody pass thru" there is refused. Those calls are dosado (but not with a corner or partner), pass thru, star thru, right and left thru, ladies chain, square thru and lead right.
- "Circle four" to the left or right goes to whoever would take a pass thru. If that's everybody, it stops the dancers, since the page can't dance two circles at once.
- Boys or girls bring their partners to a swing, a rollaway, an allemande left, or a dosado with a corner or partner.
- The calls under "Waves and two-faced lines" are for all eight if they name nobody. Of those, only run, trade and circulate can be given to half the set, and that name doesn't carry to the next call.

### How calls are worded

- "Roll away", "turn back", "run" and "trade" are calls only straight after a name other than a bare "all". A name that reaches past its comma does so here too, as in "Heads, turn back". "Trade by" is always a call of its own.
- "And run" or "and then run" straight after a named trade, with no mark between, is a run for the same dancers, as in "Boys trade and run". After a partner trade or any other call it's filler. Any "run to the middle" or "to the center" is filler.
- "Rollaway, with a half sashay" and "Rollaway, half sashay" are each one call, with a comma or a dash. Any other call that's said again is danced again.
- After "swing" or "dosado", "your" can be left out before "corner" or "partner", though "dosado partner trade" is then a dosado and a trade. Other words, such as "honey", need "your" or "that".
- In a step to a wave, "make a wave" or a dosado to a wave, "into" is the same as "to", and the wave may be an "ocean" or a "right-hand" one. In the dosado, "all the way around" or "all the way round" may come just before the "to", with no mark between.

### Counts, fractions and beats

- A circle goes all the way around, and a square thru is four hands, unless you say otherwise.
- After a comma or a dash, a fraction needs "go" before it or "round" after it, but a square thru's "three quarters" or "3/4" needs neither. A count that's alone in round or curly brackets is the square thru's count.
- A promenade goes all the way or halfway, and a quarter or three quarters is refused. "Outside", "the outside", "the outside ring", "around the ring" and the like may come before the fraction. After other talk, as in "promenade that gal halfway", the fraction is filler.
- "Half by the right" or "half by the left" after a swing thru is filler, however the half is said.
- Beats are a usual timing for each call, plus two to step in from the square. Filler takes none.

### Calls around the set

- "Partner" and "corner" go by where dancers stand now, and can't be behind them.
- A dosado leaves everyone where they were, and any other call around the set ends with the couples squared up on the nearest side. A promenade ends at the boy's home, and is refused if the couples are out of order.
- In a rollaway, the one on the right of each couple rolls. But when the girls are named for a rollaway of all eight, in a square facing in with every girl on her couple's left, each changes places with the boy on her left, across the corner. So a second "ladies rollaway" in a circle takes her on to the next boy, and its small print names the girls.

### Waves and two-faced lines

From anywhere else, these calls are underlined, with what they need.

| Call | Beats | Where it's danced from |
|-|-|-|
| Step to a wave, or "make a wave" | 2 | Eight chain thru. In waves it moves nobody, and takes no beats |
| Dosado to a wave | 6 | Eight chain thru. If it's with "your corner" or "your partner", that has to be who they face |
| Pass the ocean | 4 | Facing lines |
| Swing thru | 6 | Waves, or eight chain thru, where they step to a wave at no extra beats |
| Veer left or right | 2 | Eight chain thru |
| Run | 4 | Lines, facing any way, with exactly one named dancer in each half of a line |
| Trade | 4 | Lines, facing any way, with exactly two named dancers in each. Outside lines it's their partner trade |
| Circulate | 4 | Waves or two-faced lines. "Couples circulate" needs two-faced lines, and all eight |
| Wheel and deal | 4 | Two-faced lines, or lines facing out |
| Ferris wheel | 6 | Two-faced lines |

- From right-hand waves, all eight can pass thru, right and left thru, square thru or right and left grand just when they could from the eight chain thru that steps to those waves, with the same result and beats. A swing that can't be danced from those waves is danced as from that eight chain thru, if it can be.
- From two-faced lines, right-hand or left-hand, all eight promenade as they would from facing lines with each couple on the same two spots, with the same finish, beats or refusal.

### Calls that stop the dancers

Some common calls that the page can't dance, such as "spin the top", stop the dancers as an impossible call does. So do these:

- any call but a swing, if "twice" or "once and a half" comes straight after it, or after its count or fraction;
- any ladies chain with "to the right" or "to the left" straight after it, though "four ladies chain to the right and left grand" is two calls;
- "separate", but not "separate ways", and "cross trail", "allemande right" and "zoom";
- "split two", "split that couple", "split the outside" or "outsides", and "round" or "around" before "one to a line" or "two to a line";
- a step or a dosado to a "left-hand" wave, or making one, and "left swing thru";
- "cross run", and a "split", "box", "half", "reverse" or "cross over" circulate;
- "couples trade" and "couples run", even in "head couples trade";
- "heads the same" and "sides the same", with or without "do";
- "chain back", "chain 'em back", "chain them back", "right and left back", "circle four", "circle up four", "circle half" and "circle halfway", unless their words are part of a known call, as in "ladies chain back".

## Limits

In these the picture may be wrong, with no underline.

- Any other call that the page doesn't know is filler. Such calls are "courtesy turn", "extend", "hinge", "circle into a line", "four gals chain", "step up to a wave" and "make a left-handed wave".
- A change that it doesn't know is dropped. Such changes are "a third", "over and back", the "half" in "half swing thru" or "promenade a half", and the "left" in "boys run left". "Square thru, go three", "square thru 3/4ths" and "3/4 square thru" are all four hands. Left-hand waves that are told to "step to a right-hand wave" stay as they are.
- A mark or a word in the way makes filler of "circle slowly left", "Sides, do the same", "Heads! Turn back", "Centers: trade" and "four ladies, chain". It also loses the wave in "dosado, all the way around to a wave", the "run" in "boys trade, and run", and the "twice" in "star thru, twice" or "square thru four hands around twice".
- A name can be lost, so that all eight dance. That's so in "Boys only U-turn back", "Now girls, U-turn back", "Heads, wave at the girls and partner trade", "Side two partner trade" and the trade of "Heads pass thru, y'all partner trade". It's also so if a word follows the last comma on the line of a waiting name.
- Since couples' numbers mean the heads or the sides, "Circle left a quarter, couples 1 and 3 pass thru" moves couples 2 and 4.
- After a rollaway at home, a boy's own girl is both his partner and his corner for a swing, but a right and left grand starts with the girl on his right.

These are good dancing, but are underlined.

- The page can't draw a wave of eight, as from a swing thru in facing lines. Nor can it draw one wave between waiting couples, as in "Heads pass the ocean". The reason says so.
- "Circle left a quarter, heads promenade" is a collision, since heads who promenade all the way aim for home.
- "Right and left grand, go halfway round" is taken for half of that call.
- After "ends star thru" from facing lines, a partner trade or rollaway is refused for all eight, though the ends and the centers can each be given it.

The page has these limits too.

- Delete doesn't ask first, and its Undo is gone within 15 seconds, or on a reload. If the saved scripts can't be read, the samples appear with no notice.
- Dance plays from the end of the caret's line, so it skips the first line of a script that's just been opened.

## The code

    stet test           # runs the tests, some of them in Chromium, in a few minutes
    stet test --scripts # also gives Chromium's own Undo and Redo commands, which needs Python
    stet prove          # proves the claims
    stet release        # writes the site to site/dist

All of it is in site/src. The first four folders have no vars or views.

| Folder | What it has |
|-|-|
| dance/ | Formations, each dancer's part in each call, and the search |
| reading/ | Finding the calls, names and amounts in one line. vocabulary/ has the words, talk.stet the claims' terms, and proofs/ the longer proofs |
| patter/ | Following a whole script, with its notes, rhymes, endings and edits, and the saved scripts |
| motion/ | The paths that dancers are drawn along, and the timeline |
| state/ | The open script with its history, and playback |
| views/ | The editor, the dance floor and the dialogs. undoing.stet has the Undo buttons, keys and guards |
| helpers/ | What the tests share |

`read_line` in reading/reader.stet turns its words into orders. `Standing.step_for` in patter/standing.stet decides who each order is for, which makes it a step. `perform` in dance/perform.stet dances that step, or says why it can't be danced.

Tests are filed by subject, beside the code. patter/limits.tests has the limits of reading and dancing, and app.tests runs the example above. Keep spec functions and test models apart from the code that they check, even where they look alike.

The page uses Stet's look, icons, dialog, menus, toasts, tooltips and extra/undo. It leaves out these parts.

- extra/code_view's `CodeField` has lines that don't wrap, and no place for a picture beside them.
- extra/data_table doesn't fit, since the script's rows lie under one text field, and the call book is a set of pictures.
- widgets/shortcuts isn't needed, since the only keys are Undo and Redo, which in a text field it leaves to the browser.
