# Reviews

## 2027-01-09, of 945c9d0

I drove the released site in Chromium with a mouse, touches and keys, in windows 360 to 1280 wide.
I tried double taps on most buttons, Undo and "Put it back", moves, two tabs, full storage, a new day,
a clock that's set back, odd prices, times and names, and the bill on screen, in print and as a
message. Six runs of 450 random taps, with 179 moves, brought no error, and each bill matched one that
was worked out separately. With 140 sections and 3,081 taps, a tap took about 0.2 s. I found no wrong
bill, and no advice that breaks a proved rule.

### Bugs

**1. A double tap on a part's Remove takes the next part too.**
- *Input:* by touch, in a window of 390 by 800, set up a job with four parts: House, Garage, Porch and
  Wing. Choose "Change the measurements", tap the Garage's **Remove** twice, 0.15 s apart, and **Save**.
- *Right:* House, Porch and Wing are left. The Porch wasn't chosen, and a double tap on the plan's
  Remove, or on a board's Strike out, takes just one.
- *Seen:* the saved job has only House and Wing. There's no question or notice, and Undo doesn't bring
  the Porch's measurements back. The form does show the loss before Save, and Cancel avoids it.
- It also happens in "Set up my roof", at 360 by 640, and with three parts. With a mouse at 1280 by 900
  it depends on how far the form is scrolled, and happens with Remove at the bottom of the view.

**2. A tag's count of rot can be half hidden under the next tag.** This is minor.
- *Input:* by touch, in a window of 390 by 800, a hip of 40 by 28 feet that's cut in 6, with the garage
  as it's offered. Mark two rotten planks in B.
- *Right:* "2 rot" can be read, and is plainly B's. README.md says that a tag that would be covered by
  another is listed below the drawing.
- *Seen:* C's tag covers nearly half of it. What's left is a "2" that sticks out of C, which has no
  rot. Nothing is listed below. The letters can still be read and tapped.

### For the owner to decide

These follow README.md, but could hurt. Each was seen on the barn: four sections of 300 sq ft, three
workers from 8:00, the usual paces, a margin of 30 minutes and quitting time at 5:00 PM.

1. **Shingling counts as work on an open section.** A is waterproofed at 9:15. B's tear-off is started
   then, but the crew goes to shingle A. At 10:00, with rain at 12:30 PM, it's "Open C next", covered at
   11:57 AM. At the usual pace it's really 12:30 PM, with no margin. No tap says that they're shingling.
2. **Slow boards go unnoticed in a reopened section, or one that was stripped yesterday.** A is Repaired
   at 8:55, and reopened with six sheets. Three are replaced, at 9:25, 9:55 and 10:25. With rain at
   1:10 PM it's "Open B next", covered at 12:34 PM. At that rate it's 1:40 PM. It's the same if A was
   stripped the day before, and the crew goes up at 8:55.
3. **A short stop uses lunch up.** Lunch is 45 minutes at 12:00. Tap Break at 11:46 and "3 back up" at
   11:48, and lunch is "Taken". With rain at 1:40 PM it's "Open A next", covered at 1:03 PM. If the crew
   still has its lunch, it's 1:48 PM.
4. **A moved board is timed twice.** A and B are started at 8:00 and Stripped at 9:30, with one rotten
   plank in A and five in B. At 11:30, Replace A1, and boards show 150.0 min. Move it to B and Replace
   B1. They show 100.0, timed on 3 boards though two went in, and it's "Open C next", covered at 3:59 PM.
   At 150.0 it would be 5:05 PM.
5. **Moving rot out doesn't close the section that it reopened.** Mark a plank in waterproofed A by
   mistake, answer "No, reopen the section", and move it to B. A stays Stripped and "Open to the sky",
   with 30 minutes of work, until it's tapped through again. This errs on the safe side.

These two were accepted in an earlier ticket, and still hold.

6. **Slow waterproofing goes unnoticed until it's tapped.** A is Repaired at 8:55, and still bare at
   10:15. With rain at 12:30 PM it's "Open B next". Tap Waterproofed, and it's "Don't open any more".
7. **So does a slow tear-off beside a waiting section.** A is stripped in 45 minutes, and B in 90. With
   rain at 1:00 PM it's "Open C next", covered at 12:30 PM. At B's rate it's 1:15 PM.
