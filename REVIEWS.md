# Reviews

The three bugs below have since been fixed, and the questions on undecided bobs, Release here, a pressed arrangement and the chosen map's cloth are settled. README.md says what holds today.

## 2027-01-08, after the Finish ticket
Places are in mm, with y downward. All that's reported was seen on the page, in Chromium's software GPU at four frames a second, unless it's credited to *the model*. That was a throwaway copy of the physics in C, whose tallies matched the page's exactly on the two tables where both were run to the end. No real GPU was at hand.

**Tried, and found right:**
- Finish against waiting 45 seconds, which gave the very same tallies and slip counts.
- Five maps finished at once, down to ×4,096. Finish while the GPU is lost, and losing it again in a paused finish.
- The keys after Finish has been clicked and disabled, and while the slider has the focus. Opening the help halfway through dragging a magnet.
- Thirteen nested squares, a trace across a slip, and windows from a phone's to 1280 by 720, with six magnets and five × buttons.

The model also searched 40,000 tables for places where a bob can rest and get no ending, and looked for the most level tables.

### Bugs
Both need a table whose middle is almost level, which no preset has.

**1. Finish can leave a square blank, and then stay disabled for ten minutes.**
- Input: two magnets, at (−194, −23) and (194, 23), and friction 30. With the focus on the table, press + nine times and then R, which drops a ×512 square in the middle. Press F.
- Right answer: the ticket says that within five seconds the square is painted, "however long it would have been". It disables the button only while the map is being finished and once it's finished, and this map is neither. README.md allows for a slow GPU leaving such a square unfinished, but then she should be able to press Finish again.
- What it did: five seconds later Swinging was 102,400 and Finish was disabled, as on a finished map. It was the same ten minutes later, and F did nothing meanwhile. In the eleventh minute the first 665 bobs settled, and the button came back. A second finish then settled 68,569 more, and still left 33,166 swinging. In the model, 92% of this square settles.
- A GPU that draws more frames gets further in one finish, so it may not show this on this table.

**2. After a finish, figures that look final change a minute later.**
- Input: four magnets, at (197, −148), (−197, 148), (−49, −183) and (49, 183), and friction 30. Press F on the whole table.
- Right answer: the ticket says that the tallies are final within five seconds. In the model they end at Swinging 219, and 8,782, 8,782, 42,310 and 42,307, after about 1,090,000 steps. That's more than README.md says that any finish takes, so a faster GPU wouldn't help.
- What it did: from 5 to 65 seconds it showed Swinging 362, and 8,782, 8,782, 42,237 and 42,237, with Finish disabled. At 70 seconds Swinging was 360, Teal and Violet had each gone up by one, and Finish was enabled again.

### For the owner to decide
1. **Should the page say when bobs will never get an ending?** README.md names these gaps. In each, Finish is disabled and there's no caught line, so a teacher can't tell them from bug 1, where waiting would help.
   - A shallow hollow: magnets at (−197, 0) and (197, 0) leave Swinging at 34,148 and Not known at 35,644. A third of the map stays bare.
   - A shallow well: magnets at (119, 22), (191, 3), (124, −51) and (90, 105), at friction 30, leave 2 swinging. In the model, about one table in eighty has such a place if its magnets are packed 7 to 8 cm apart. The worst of the 22 that were mapped lost 13 stitches.
   - A level ridge, which README.md didn't name: magnets at (−195, −12) and (195, 12), at friction 30, leave 678 swinging and 1,366 Not known. That middle isn't a hollow, so these bobs should slide off, but the slope is lost in rounding.
2. **Should one press be able to wipe every map, with no undo?**
   - With ×1 and ×8 finished, drop a ×64 square, and press *Release here* six seconds later. The view has pulled back by itself, so all three maps go, and the whole table starts again.
   - On Triangle at friction 25, that button shows as pressed. Pressing it sets the friction back to 15, and wipes the maps.
3. **Should a held key repeat?** Holding P or M flips the pause or the switch at every repeat, so a long press ends on either.

## 2027-01-08, a second look, away from Finish
Places are as above. Besides the tests' tab, this ran the built page in Chromium on a real clock, at 1280 by 720. The GPU was still the software one.

**Tried, and found right:**
- A whole lap of the tour, measuring and finishing each map. None of the 15 had a bob left or a start Not known, and memory didn't grow.
- Crashing the GPU's process while a count was being read. The figures held, and then went on.
- Letting a magnet go over the panel, S and M while the help is open, and Ctrl+S and Ctrl+R.
- The slips' chart in 17 window sizes, with each tool. It never covered the square or the inset.
- Nine traces across a slip of 16 stitches, by the middle of two almost level tables. Each agreed with the paint, or said that it had given up.
- In a throwaway model in C++, rounding moved no slip's share by more than 0.1 down to ×4,096 on Triangle. No preset left a bob unsettled, on the whole table at six frictions or in the middle at any zoom.

### Bug
**Zooming in on bobs that have gathered freezes the picture for minutes.**
- Input: press Row, and pause once Swinging is about 70,000. With the focus on the table, press + eight times, which goes to ×256 on the middle magnet. Then press ×1.
- Or, with nothing paused: drag the magnets to (0, −200), (173, 100) and (−173, 100), and press F. Once the map is finished, press + eight times, which goes to where the four arrows point.
- Right answer: the view follows her at about its usual frame rate. SPEC.md and README.md invite her to zoom, and the arrows show her where. A finished Triangle at the same zoom drew eight frames a second on this machine.
- What it did: on Row, a frame took 0.4 seconds before the zoom, and 44 to 57 seconds after it. After ×1 was pressed, the picture took 3 minutes 44 seconds to get back to its usual pace. On the second table a frame took 0.3 seconds at ×1, 1.2 at ×32 and about a minute at ×256, and was no quicker after four minutes.
- A real GPU will take less time, and that wasn't measured. Here each frame took over a hundred times as long as usual.

### For the owner to decide
1. **Should *Release here* keep the maps after a slight zoom?** This adds to question 2 above, and here the view is where she put it.
   - With ×1, ×8 and ×64 made, press ×1, scroll in one notch, and press R. All three maps go, and she gets the same 48 cm square again, and not a finer one.
   - One notch and R on a finished ×8 map replaces it with a ×11 one. README.md only warns that a fresh square drops the maps that don't surround it, and this one does.
2. **Should choosing a wider map show its own bobs?** Drop a ×8 square as the page opens, and press ×1. With the switch off, the tallies are ×1's, but the only cloth on the table is ×8's. The bobs that are being counted can't be seen.
3. **Should the page say more when its GPU doesn't come back?** After a second crash, twelve seconds after the first, Chromium gave it no other in the half minute that was watched. It said "This page needs a browser that has WebGPU", in a browser that has it.
