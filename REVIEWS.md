# Reviews

The six bugs below have since been fixed, and each has a test. Of the questions, only the double click on "Next puzzle" is still open. README.md has the answers to the rest.

## 2027-01-08, at 9b99dd6

I read the rules, the session and most of the scene, and played the page in Chromium. Squares and "use" are as in TICKET.md.

- **Undo:** at once and late, paused and running, by the button and the key, after "Clear the floor" and "Another heap", and after a drag that ended outside the picture.
- **The proved rules, on the page:** 140 drawn moves in the riddle, and five rounds of club night. Each clue, each count of lit totals and each counted ledger matched plain arithmetic. Each change that was undone while paused gave back its floor and clues.
- **The rest:** 14 odd namings, the great heap's working, a second tab that covers the board and clears the floor, damaged saves, a reload, and 18 window sizes from 320 to 1,366 pixels wide.

I found no wrong count, no wrong tick or star, no lost floor and no panic.

### Bugs

**1. On a phone 360 pixels wide, the top bar cuts off the last clue, and can show a wrong remainder.**

- **Input:** a touch screen at 360 by 740. Cover "7. Only small cartons", with a heap of 98,669, and use 7, 8, 11, 13 and 15. That's the ticket's case 4.
- **Right answer:** the last clue reads "15s leave 14". README.md says "The top bar shows every clue", and under the cloth a player works the count out from these figures.
- **What it did:** it reads **"15s leave 1"**, which looks whole, and nothing shows that the row scrolls. Only the small rosette on the packer has the 14.
- **Four clues do it too.** In "6. The great heap", with a heap of 93,499, use 11, 14, 25 and 27. The last clue reads "27s leave", with no 25. That row is 18 pixels too long at 360 wide, and 3 at 375. Both rows fit at 390.

**2. A change that's undone after one second can still cost the clues, and half a minute of waiting.**

- **Input:** in the riddle, use 4, 7, 3 and 5. As soon as "7s leave 0" shows, tap (10,1) with the Unpacker, which takes it off. Press Undo a second later.
- **Right answer:** the line goes on to "1 lit" and 301. The ticket's first "Must hold" is "A change that I undo straight away costs me no clue and no waiting."
- **What it did:** the floor comes back, but the line jams at "5 lit", with "These cartons went by before the unpacker was there. Pour again." Doing so wipes the three clues, and a pour takes 28 seconds.
- **A stray belt does it too.** On that finished line, press "Pour again", wait five seconds, drag from (1,1) to (2,1), and Undo a second later. No clue ever comes. It stays at "420 lit", and ends with "Some eggs never reached packer 4, so its tray proves nothing. Pour again."
- The ticket also says "Undo of a change that swept nothing is as today", and README.md follows that here. I count it as a bug because the other sentence is a "Must hold", and it already wins where Undo would sweep.

**3. On a small phone on its side, a reply covers the bays in the floor's top row.** This one is minor.

- **Input:** a touch screen at 667 by 375. Cover the riddle, use 4, 7, 6 and 5, and send 300. Choose the packer of 3, and tap the middle of (8,0).
- **Right answer:** the bay gets a 3, as it does at any other time.
- **What it did:** the tap lands on "Name the count", whose reply hides the top 13 of the row's 22 pixels until the clues change. It overlaps as much at 740 by 360, and is clear of the floor at 844 by 390.

### For the owner to decide

README.md allows each of these, but a player could lose something by them.

- **Is five seconds long enough for "straight away", and should a pause count?** On the solved riddle, drag from (9,4) to (9,3), pause a second later, and Undo five seconds after that. All four clues go, and nothing brings them back.
- **Should Undo take back "Another heap"?** A stray tap on it wipes the board. Undo then takes back the last change to the floor instead, and if that was a packer which the new heap has reached, it wipes the new clues too.
- **Should Undo box up what an unpacker spilled?** Pause the solved riddle, put an unpacker on (9,4), and Undo. The clues stay, but the ledger has gone from "0 loose" and "300 boxed" to "300 loose" and "0 boxed".

## 2027-01-08, a second review, at 9537dbe

The code is as it was, so the three bugs above still stand. I looked where that review didn't, mostly in the built page in Chromium, by mouse, touch and keys.

- **The floor's edges:** drags that leave it or come back, the right and middle buttons, and double clicks.
- **The keys:** held down, with Alt or capitals, in "How to play", in "Name the count", and after using the list of puzzles or the switch.
- **The advice:** doing what it says on lines laid by hand, and whether it fits its row at nine window sizes. Off the page, I poured a heap along 6,000 randomly altered floors.
- **The other puzzles:** I solved 1, 2, 4, 5 and 6 twice each, and made 1,200 random moves in them, with keys and buttons pressed in the middle of drags. Each count of lit totals, each counted ledger, and the total and gap of each line of working matched plain arithmetic.
- **The browser:** storage that's full or blocked, and no WebGPU. Each gets a notice.

I found no wrong count and no panic.

### Bugs

**1. The advice says "Pour again" for ever, on a line where pouring again can't help.**

- **Input:** in "7. Only small cartons", put 15 on (1,0), 13 on (3,2), 11 on (5,2) and an unpacker on (3,0). Drag a belt through (0,2), (0,0), (3,0), (3,1), (4,1), (4,2), (5,2) and (5,1). The advice asks for a second belt out of packer 15, so drag one through (1,0), (1,1), (2,1), (2,2) and (4,2). It runs through packer 13. Any heap that leaves 1 to 12 in 15s will do, which is four in five.
- **Right answer:** advice to mend the line, since the leftovers stop in packer 13's tray on every pour. README.md names this very layout, "leftovers that go through a packer of their own and then rejoin the line". A heap that leaves 14 does get "Mend the line, and pour again."
- **What it did:** "Some eggs never reached packer 11, so its tray proves nothing. Pour again.", with the ring on packer 11. Each pour wipes the clue, and ends with the same words. Nothing points to packer 13, and the belt out of it is drawn in gold, as if it carried the leftovers on.

**2. A drag off the edge of the floor counts as a tap, so it changes a packer and wipes the board.**

- **Input:** in the riddle, use 4, 7, 3 and 5, and choose the packer of 6. Press on (2,0), drag three squares' length straight up onto the blackboard, and let go there. A mouse and a finger both do it.
- **Right answer:** nothing changes. README.md has a tap place a packer and a drag lay a belt, and speaks of "a drag that can lay no belt" as refused. The same drag downward, along the leftovers' belt, changes nothing.
- **What it did:** the 4 becomes a 6, and all four clues go. With the packer of 4 chosen, the packer is taken off instead, and so is the 5 on (10,3) by a drag to the right with its own size chosen. Undo brings it all back. Every puzzle but the first has a bay on an edge.

**3. On a tablet, club night's advice is cut off at both ends.** This one is minor.

- **Input:** a touch screen at 768 by 1024. Open the page, and let the hen finish her line. Erase (2,3), press "Pour again", and wait for the belts to stop. The first packer has to leave some eggs over.
- **Right answer:** all of "Packer 29 needs the whole heap, and packer 30 left 5 eggs over. Drag a second belt out of packer 30, to bring its leftovers.", with that round's figures.
- **What it did:** the first of its five lines is hidden behind the picture, and most of the last behind the shelf. What's left reads "heap, and packer 30 left 5 eggs over. Drag a second belt out of packer 30, to bring". The advice about a shared factor takes four lines, and loses the top of its first, which has the two sizes.

### For the owner to decide

- **Should the eraser take squares that the pointer went round?** On the solved riddle, erase from (0,0), go up off the floor and along the wall, and come down on (10,0). The whole top row goes, with two packers and every clue. A belt is filled in the same way. Undo brings it back.
- **Should a double click on "Next puzzle" replace that puzzle's floor?** "Lay the belts for me" appears in the same place, and takes the second click. A line that I'd left in "2. Market day" was replaced by the hen's, and saved so. Undo brings it back, but only until a reload or a change of puzzle.
