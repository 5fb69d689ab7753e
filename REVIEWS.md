# Reviews

## 2027-01-08, of e05fdbd

I tried some 190 scripts of ordinary and odd patter against README.md's rules, and checked the calls' moves by hand. I built 3,000 random scripts from "What can they do next?", with open notes and waiting names between the lines. Each added line was danced as offered, and every script away from home got an ending. On the page I tried notes, odd Unicode, Undo, deleting and restoring, two tabs, full storage, downloading and 300 random steps. In Chromium I tried printing, every width from 320 to 1,299 px, and up to 4,000 lines. I saw no panic, and found no fault in the notes or the endings.

Pictures are given as in TICKET.md, and each script starts from home.

### Bugs, worst first

**1. On a phone 360 px wide or less, typing goes into the wrong line.**

- Input: at 360 px, open "Tulsa Saturday Night", tap just before "Pass thru" on line 8, and type "@". This was Chromium as a touch phone. Which lines go wrong will depend on the font.
- Right: line 8 becomes "@Pass thru and bend the line.", since that's where the caret was put. It does at 362 and 375 px.
- Seen: line 9 becomes "@Two ladies chain, now let ’em go,". A tap at the start of any of lines 5 to 10 misses. At 320 and 344 px, lines 2 to 10 all miss, and a tap on line 8 edits line 10.

**2. After the centers star thru, the same name moves the other couples, or is refused.**

- Input: "Heads square thru, dive thru, sides star thru, sides right and left thru".
- Right: couples 2 and 4 dance both of the sides' calls, which makes G4v B2v / B1> G1< / G3> B3< / B4^ G2^. The page draws that if the second "sides" is left out.
- Seen: couples 2 and 4 star thru, but couples 1 and 3 do the right and left thru, with no underline. It draws G2v B4v / B3> G3< / G1> B1< / B2^ G4^.
- With "centers" for each "sides", the right answer is the same. The page underlines the last call with "A square has no centers or ends." It does so too in "Heads square thru, right and left thru, veer left, ferris wheel, centers star thru, centers pass thru", and in "Heads square thru, pass thru, centers star thru, ends partner trade". Any floor can dance these.
- README.md does say that in the square the heads go by position. But nobody told these dancers to square up, and it never says that a star thru in the middle makes a square.

**3. Two halves of the set that are joined by "and" can move only the second half.**

- Input: "Heads and side couples partner trade".
- Right: all eight trade, which makes B3^ G3^ / G4< B2> / B4< G2> / G1v B1v, as "Heads and sides partner trade" does. README.md says that two halves joined by "and" or "and the" are everybody.
- Seen: only the sides trade, with no underline, which makes G3v B3v / G4< B2> / B4< G2> / B1^ G1^.
- The first half is also dropped from "head couples and sides", "head couples and the sides" and "couples 1 and 3 and couples 2 and 4". After "Heads square thru", it's dropped from "inside couples and outside couples", "inside and outside couples", "centers and outside couples" and "center four and the ends".

**4. A partner trade is refused though everyone has a partner alongside.**

- Input: "Heads lead right, circle to a line, ends star thru, everybody partner trade". Before the trade, the picture is G2v B3v / G3> B2< / B4> G1< / B1^ G4^, which is four couples.
- Right: each couple trades, which makes B3^ G2^ / B4< G1> / G3< B2> / G4v B1v. The page draws that for "ends partner trade, centers partner trade".
- Seen: it's underlined with "Each dancer needs a partner alongside, facing the same way." So is "everybody rollaway" there.

### For the owner to decide

These follow README.md, or look deliberate, but could hurt a caller. The first four draw a wrong picture with no underline.

1. **A change to a known call is dropped, and the rest is highlighted as if understood.** Should these be danced, or stop the dancers?
   - Four hands: "square thru, go three", "square thru with three hands", "square thru one" and "3/4 square thru".
   - All the way round: "promenade a half", "promenade (halfway)" and "promenade on the outside halfway".
   - Danced once, in full: "head ladies chain over and back", "four ladies chain across three quarters", "star thru, twice", "circulate 1 1/2", "half swing thru" and "right and left thru with a full turn".
   - The wrong way or hand: "boys run left" and "left dosado to a wave".
2. **A real call is filler.** Nobody moves for "courtesy turn", "four ladies grand chain", "circle into a line", "circle slowly left", "step up to a wave", "Sides, do the same", "Heads! Turn back" or "Centers: trade", though "Ends: trade" is danced. The run is lost from "swing thru, boys, run" and "boys trade, and run".
3. **A name is lost, so all eight dance.** That happens in "Heads pass thru, y'all partner trade", and when a line that's all note comes between "Heads," and its call.
4. **Couples' numbers go by position in the square.** "Circle left a quarter, couples 1 and 3 pass thru" moves the dancers who are drawn as 2 and 4. In "Circle left a quarter, heads square thru, heads U-turn back", the first "heads" is couples 2 and 4, and the second is 1 and 3.
5. **Good patter is underlined:** "Allemande left, right and left grand, go halfway round" for its fraction, and "Circle left a quarter, heads promenade" as a collision.
6. **Saved work can go.** Delete doesn't ask, and its Undo is gone within 15 seconds, or on a reload. If the saved scripts can't be read, the samples appear with no notice.

## 2027-01-08, of e84c9ab

This looks where the review above didn't, and doesn't repeat what it found. The code is the same, so its four bugs are still there.

I drove the released page in Chromium with key presses and clicks. I tried Undo and Redo from outside the text field and by the browser's own commands, composed typing, pasted Windows line endings, six screen scales, a line of 3,000 calls, 48 scripts, three deletes undone, and a killed browser. I tried some 290 scripts, among them stock figures, the calls from a circle, and other ways to write names and counts. I also asked for a way home from 120 random scripts. Each got one within 0.2 seconds, and the page had everyone home after it. I saw no panic.

### Bugs, worst first

**1. Ctrl+Z can put one script's words into another, or lose words for good.** It happens when the caret isn't in the patter, as after a click on any button. Each case starts on a first visit.

- Input: delete the last line's words from "Tulsa Saturday Night". Open "The Chicken Plucker" from Scripts, and press Ctrl+Z.
  - Right: nothing changes. README.md says that opening another script empties Undo.
  - Seen: the Plucker's last line becomes "Promenade home to Oklahom’.Chicken in the bread pan pickin’ out dough." That's saved, and after a reload it can't be undone. If all of the first script was deleted, all ten of its lines are added, and the Plucker no longer ends at home.
- Input: click New and type "Heads square thru". Wait two seconds, and type a second line. Click the Undo button, and then press Ctrl+Z.
  - Right: Redo can still bring the second line back, as it does if the key isn't pressed.
  - Seen: the words don't change, but Redo is disabled. No Undo or Redo reaches the second line again, and it isn't in storage.
- Input: click New, type "Heads square thru", click Find a way home and Use ending 1, and press Ctrl+Z.
  - Right: the ending is taken back, as it is by the Undo button.
  - Seen: nothing changes until the third press.
- The browser's own Undo and Redo go wrong even with the caret in the patter. I sent them as editing commands, and didn't click its menu. Click New, type "Heads square thru", and click "Swing thru" below. Undo then leaves that line, and Redo makes it "Swing thru with a hole in your shoeHeads square thruHeads square thru".

**2. A second "ladies rollaway" in a circle rolls the boys, so a stock figure doesn't come out.**

- Input: "Four ladies chain, circle left, ladies rollaway, circle left, ladies rollaway, circle left, allemande left, promenade".
- Right: everybody's home. In a circle, each girl rolls left across the boy on her left, so two rollaways take her past two boys. After the chain, that puts each boy between his own corner and his own partner.
- Seen: the second rollaway undoes the first. It draws G1v B3v / B4> G4< / G2> B2< / B1^ G3^ and says "Not home yet", with no underline. And "Circle left, ladies rollaway, circle left, ladies rollaway" says "Everybody’s home", though every boy has a new partner.
- The call book does say that the one on the right rolls. But here that's the boy, and the girls were named. If the page can't dance this, it should stop the dancers.

**3. Some plain names for the couples are dropped, and other dancers take the call.**

- Input: "Heads right and left thru, 2nd and 4th couples right and left thru".
- Right: the sides take the second call, which makes G1v B1v / B2> G4< / G2> B4< / B3^ G3^, as with "second and fourth couples". Or else the dancers stop there, as README.md says they do at a name that the page can't follow.
- Seen: the heads dance both calls, and it says "Everybody’s home", with no underline. So they do with "couples 4 and 2", "side two" or "the other two couples".
- From home, all eight dance "partner trade" after "1st and 3rd couples", "couples 3 and 1", "couples #1 and #3", "couples 1 and 2" or "1st couple". All eight also dance "Head lady U-turn back". Yet "first couple", "couple 1" and "head ladies" stop the dancers.

### For the owner to decide

These follow README.md, or look deliberate, but could hurt a caller. All but the last draw a wrong picture with no underline.

1. **A word beside a name gives the call to all eight.** That happens in "Boys only U-turn back", "Now girls, U-turn back", "Girls do the U-turn back" and "Heads, wave at the girls and partner trade". In the last, neither of the two names gets the call.
2. **More real calls are filler.** Nobody moves for "four ladies, chain", "head ladies, chain" or "four gals chain", though "Ladies, chain" is a call. Nor do they for "circle a quarter to the left", "extend", "hinge", "partner hinge", "half tag", "walk and dodge", "wrong way grand" or "star right halfway". Should these stop the dancers?
3. **More counts are dropped.** "Square thru 3/4ths", "square thru, 3" and "square thru, just three hands" are four hands. So is "square thru 2 ladies chain", where the "2" goes to the ladies.
4. **After a rollaway at home, one girl is both partner and corner.** "Swing your partner" and "swing your corner" then both take each boy's own girl, but a right and left grand starts with the girl on his right. Which is his partner?
5. **Dance skips the first line of a script that's just been opened.** In "The Chicken Plucker" it begins with the dosado, ten beats in. Putting the caret at the very start doesn't help, since it plays from the end of the caret's line.
