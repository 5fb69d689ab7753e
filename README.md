# Square Dance Patter Writer

A script editor for square dance callers. Write your patter, and the page finds the calls in it, follows eight dancers through them, and draws the formation beside each line. It runs in the browser with no server. It's written in Stet, whose pages are experimental.

    stet run --watch    # serves it on this computer, and prints the address
    stet test           # runs the tests, some of them in Chromium, in about two minutes
    stet prove          # proves the claims
    stet release        # writes the site to site/dist

## Using it

- **Write.** Calls are highlighted, with their beats and a running total. One that the dancers can't do is underlined in red, with the reason.
- **Watch.** The dance floor follows your caret. **Dance** plays the script at your tempo, and a line's picture plays just that line.
- **Find a way home** offers up to three short endings, in rhyme. They aren't always the shortest possible.
- **What can they do next?** lists the calls that will work at the end of the script, and the **Call book** shows all 26 that the page knows.
- Scripts are saved in this browser, and can be printed or downloaded.

## How it reads and dances

The brief leaves these open, so the page decides them.

- A call's own words are never read across punctuation or a line break. Capitals, hyphens and "thru" or "through" make no difference.
- "Heads", "sides", "centers" or "everybody" at the start of a clause takes the sentence's next call, whatever chatter comes between, unless someone else is named first. A bare "all", as in "Heads, y'all pass thru", isn't someone else. Anywhere else, and for "ends", "boys" and "girls", the name has to come right before the call. Talk that's worded just like a name or a call is taken for one, so the highlight and the small print under each line show how it was understood.
- A line that ends in a comma carries its sentence on, so a name that's still waiting takes its call on the next line, by those same rules. Any other line ending, or a blank line, ends the wait. "Ends", "boys" and "girls" never wait past a comma. Only names are carried, so a fraction has to be on its call's line. A line that the page adds below a waiting name says who it's for, even if that's everybody.
- Two couples who are named take the following calls too, as in "Heads pass thru, partner trade". That lasts until they face the other two, someone else is named, or a call is for the whole ring.
- When the centers are face to face with each other, and none of the other four is with anyone, a call that names nobody goes to the centers if it's danced with those you face, as in "Dive thru, pass thru". It's then just as if "centers" had been said. Those calls are dosado (but not with a corner or partner), pass thru, star thru, right and left thru, ladies chain, square thru and lead right. "Everybody pass thru" there is refused.
- In the square, the heads are whoever stands in the head positions. Elsewhere they're couples 1 and 3.
- A circle goes all the way around, and a square thru is four hands, unless you say otherwise.
- A promenade goes all the way or halfway, and any other fraction is refused. "Outside", "the outside" or "the outside ring" may come before the fraction. After other talk, as in "promenade outside the ring halfway", the fraction is filler.
- After "swing" or "dosado", "corner" and "partner" mean the same with or without "your". But without it, "partner trade" is always a trade, as in "dosado partner trade". Other words, such as "honey", still need "your" or "that".
- "Partner" and "corner" go by where dancers stand now. A call around the set ends with the couples squared up on the nearest side. A promenade ends at the boy's home, and is refused if the couples are out of order.
- Beats are a usual timing for each call, plus two to step in from the square. Filler takes none, since it's said over the dancing.
- Some common calls that the page can't dance, such as "swing thru", stop the dancers as an impossible call does. So does any ladies chain "to the right" or "to the left", and any dosado "to a wave" or "to an ocean wave", if those words come straight after the call. "Four ladies chain to the right and left grand" is two calls. Any other call or change to a call that it doesn't know is read as filler, and isn't highlighted.

## The rules that it keeps

### Every formation holds all eight dancers on separate spots

- **Checked** each time a formation is made, and **proved** of every formation, so no code can skip the check.
- **Tested:** every call is tried from all 75,264 formations that the calls can reach, and none but a promenade is refused for a collision.

### Filler words never move anyone

- **Proved:**
  - A phrase is matched exactly where its words are said and its "unless" words don't follow. Filler is defined by those words, and not by the matcher.
  - A line with no call's phrase in it leaves everyone where they were.
  - A call is danced only if its phrase is on that line, and shortened only if that fraction comes straight after such a phrase. A name is read only if it's on that line or was left waiting.
  - On a call's own line, a run of plain words can be swapped for any other, of any length, or added at the end, and the same calls, names and fractions are read. A plain word is one that's nowhere in the vocabulary, such as "hurry" but not "the".
  - A line leaves a name waiting only if it ends in a comma, and the name is on that line, or was already waiting and the line has no call marked. So chatter with no name never starts a wait. A name that waits through chatter goes on waiting past a line that has no call, no name and no mark but commas, if it ends in one.
- **Only tested:** splitting a line into words, what's in the vocabulary, and chatter that's put before or between calls where there was none, or that uses the vocabulary's own words. Those last two can matter, as in "circle slowly left" or "half square thru". It's also only tested that a name does start a wait, and which of a line's calls it takes.

### No formations are drawn past an impossible call

- **Proved:** a line has a formation exactly when neither it nor any line above has a refused call. No later call is tried, even on the same line. The timeline that the dance floor plays has no call from there on, and the running and total beats stay at the sum of the calls before it.
- **Only tested:** which calls are refused, that each call starts where the last one ended, and that the floor, the slider and the totals show that timeline.

### Any suggested ending returns each dancer to their starting place and partner

- **Checked** for each ending, by reading the whole script again with those words on it.
- **Proved:** none is offered without passing that check, and "home" means each dancer's own spot with their own partner alongside. An ending keeps what you wrote. The lines that the dialog is given are exactly the words that it adds, with the calls, beats and formations that they'll have in the script, and the last is at home.
- **Only tested:** that an ending is found. A test asks for one from each of 10,112 kinds of formation, except at home, and dances each that's offered. The best never has more than nine calls. Formations of one kind differ only in how the set is turned and which couple is counted first, and another test checks that the search has the same choices from all of them. What the dialog draws is only tested too.

### The rest

It's proved that adding, saving or deleting a script leaves the others on the list. Keeping that list in the browser is only tested.

Where each call takes the dancers is only tested, against formations worked out by hand and figures that callers know come out even. So are who takes a call that names nobody, each call's beats and the animation. The proofs say nothing of a run that panics or never ends. No caller has reviewed the page.

## The code

All of it is in site/src. The first three folders have no vars or views.

| Folder | What it has |
|-|-|
| dance/ | The floor, formations, each dancer's part in each call, and the search |
| patter/ | Reading calls from text, following a script, rhymes, endings and saved scripts. talk.stet defines the words that the claims use, and proofs/ has the longer proofs |
| motion/ | The paths that dancers are drawn along, and the timeline |
| state/ | The open script, and playback |
| views/ | The editor, the dance floor and the dialogs |

The page uses Stet's look, icons, dialog, menus, toasts, tooltips and extra/undo. It leaves out these:

- extra/code_view's `CodeField`, whose lines don't wrap and have no place for a picture beside them.
- extra/data_table, since the script's rows lie under one text field, and the call book is a set of pictures.
- widgets/shortcuts, since the only keys are Undo and Redo in the text field, which it leaves to the browser.
