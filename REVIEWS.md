# Reviews

Each review is of the commit that it names. The three bugs below have since been fixed, and so have the
second review's findings 4 and 5, within the limits in README.md. The owner accepts the other findings
as limits.

## 2027-01-09, of 945c9d0

I drove the released site in Chromium with a mouse, touches and keys, in windows 360 to 1280 wide.
I tried double taps on most buttons, Undo and "Put it back", moves, two tabs, full storage, a new day,
a clock that's set back, odd prices, times and names, and the bill on screen, in print and as a
message. Six runs of 450 random taps, with 179 moves, brought no error, and each bill matched one that
was worked out separately. With 140 sections and 3,081 taps, a tap took about 0.2 s. I found no wrong
bill, and no advice that breaks a proved rule.

### Bugs

**1. A double tap on a part's Remove takes the next part too.**
- *Input:* by touch, in a window of 390 by 800, set up a job with four parts: House, Garage, Porch and
  Wing. Choose "Change the measurements", tap the Garage's **Remove** twice, 0.15 s apart, and **Save**.
- *Right:* House, Porch and Wing are left. The Porch wasn't chosen, and a double tap on the plan's
  Remove, or on a board's Strike out, takes just one.
- *Seen:* the saved job has only House and Wing. There's no question or notice, and Undo doesn't bring
  the Porch's measurements back. The form does show the loss before Save, and Cancel avoids it.
- It also happens in "Set up my roof", at 360 by 640, and with three parts. With a mouse at 1280 by 900
  it depends on how far the form is scrolled, and happens with Remove at the bottom of the view.

**2. A tag's count of rot can be half hidden under the next tag.** This is minor.
- *Input:* by touch, in a window of 390 by 800, a hip of 40 by 28 feet that's cut in 6, with the garage
  as it's offered. Mark two rotten planks in B.
- *Right:* "2 rot" can be read, and is plainly B's. README.md says that a tag that would be covered by
  another is listed below the drawing.
- *Seen:* C's tag covers nearly half of it. What's left is a "2" that sticks out of C, which has no
  rot. Nothing is listed below. The letters can still be read and tapped.

### For the owner to decide

These follow README.md, but could hurt. Each was seen on the barn: four sections of 300 sq ft, three
workers from 8:00, the usual paces, a margin of 30 minutes and quitting time at 5:00 PM.

1. **Shingling counts as work on an open section.** A is waterproofed at 9:15. B's tear-off is started
   then, but the crew goes to shingle A. At 10:00, with rain at 12:30 PM, it's "Open C next", covered at
   11:57 AM. At the usual pace it's really 12:30 PM, with no margin. No tap says that they're shingling.
2. **Slow boards go unnoticed in a reopened section, or one that was stripped yesterday.** A is Repaired
   at 8:55, and reopened with six sheets. Three are replaced, at 9:25, 9:55 and 10:25. With rain at
   1:10 PM it's "Open B next", covered at 12:34 PM. At that rate it's 1:40 PM. It's the same if A was
   stripped the day before, and the crew goes up at 8:55.
3. **A short stop uses lunch up.** Lunch is 45 minutes at 12:00. Tap Break at 11:46 and "3 back up" at
   11:48, and lunch is "Taken". With rain at 1:40 PM it's "Open A next", covered at 1:03 PM. If the crew
   still has its lunch, it's 1:48 PM.
4. **A moved board is timed twice.** A and B are started at 8:00 and Stripped at 9:30, with one rotten
   plank in A and five in B. At 11:30, Replace A1, and boards show 150.0 min. Move it to B and Replace
   B1. They show 100.0, timed on 3 boards though two went in, and it's "Open C next", covered at 3:59 PM.
   At 150.0 it would be 5:05 PM.
5. **Moving rot out doesn't close the section that it reopened.** Mark a plank in waterproofed A by
   mistake, answer "No, reopen the section", and move it to B. A stays Stripped and "Open to the sky",
   with 30 minutes of work, until it's tapped through again. This errs on the safe side.

These two were accepted in an earlier ticket, and still hold.

6. **Slow waterproofing goes unnoticed until it's tapped.** A is Repaired at 8:55, and still bare at
   10:15. With rain at 12:30 PM it's "Open B next". Tap Waterproofed, and it's "Don't open any more".
7. **So does a slow tear-off beside a waiting section.** A is stripped in 45 minutes, and B in 90. With
   rain at 1:00 PM it's "Open C next", covered at 12:30 PM. At B's rate it's 1:15 PM.

## 2027-01-09, second review, of 21683cd

I drove the released site in Chromium, where the review above hadn't looked. Its two bugs are still open.

These held up: bills printed to PDF, one of them over three sheets from a phone in dark mode; prices
typed in seven locales; half-typed times, and typing while the clock ticks; a held Enter; double taps on
the reminders; a window 320 wide, and the form on a phone that's on its side; midnight, summer time and
a change of zone; storage that's denied; a browser that's killed just after a tap; a tab that's frozen
or returned to with Back; a smaller job started in another tab; and a job saved by an earlier build.
I found no wrong bill, no panic, and no suggestion that breaks a proved rule.

Two tabs that tap in the same instant lose one of the taps, with no notice. At 20 ms apart both count,
so I don't call that a bug.

### Bug

**The banner promises time for more rotten boards than there is.**
- *Input:* the barn with its slopes cut in 1, so two sections of 600 sq ft. A is started at 8:00 and
  Stripped at 9:30. At 9:45, with rain at 1:50 PM, it's "Open B next", covered at 1:00 PM, and "There's
  time for 2 more rotten boards." Start B's tear-off, and mark one plank in A. The clock hasn't moved.
- *Right:* one board leaves the margin whole, or else the banner doesn't promise two. README.md says
  that the banner gives how many more boards there's time for, and A's deck is the one being checked.
- *Seen:* "Cutting it close", covered at 1:23 PM, 27 minutes before the rain. That board added 23
  minutes, where the promise allowed 8. Two planks in B do fit, at 1:16 PM.
- It also happens on the usual barn. A is started at 8:00 and Stripped at 8:45. At 8:53, with rain at
  11:10 AM, there's "time for 1 more rotten board". Mark one in A, and it's "Don't open any more".

### For the owner to decide

These could hurt, though none breaks a rule in README.md. All but the sixth were seen on the barn, as
it's given above. The first four make the advice too hopeful.

1. **Earlier steps water down a slow one.** A and B are each covered at the usual pace, one after the
   other. C's tear-off takes 90 minutes, twice the usual, and it's waterproofed at 12:30. With rain at
   2:30 PM it's "Open D next", covered at 2:00 PM. At C's rate it's 2:30 PM, with no margin. The pace
   screen says "A slow step counts at once".
2. **A late tap makes the crew look fast.** A is torn off from 8:00 to 8:45, but Start tear-off isn't
   tapped until 8:25. Stripping shows 30.0 min. A is waterproofed at 9:15, and with rain at 10:45 AM
   it's "Open B next". With the tap on time it's "Don't open any more". A tap's time can't be corrected.
3. **A slow roof is forgotten overnight.** A takes 2 h 30 min to cover, twice the usual. At 8:00 the next
   morning, with rain at 9:45 AM, it's "Open B next", covered at 9:15 AM. At A's rate it's 10:30 AM.
4. **Tomorrow's rain is dropped without a word.** At 8:00 PM, with the crew down, enter rain at 9:00 AM.
   At 8:00 the next morning the field is empty, and it's "Open B next", covered at 9:15 AM.
5. **On a phone, a slow second tap on a section can bill boards.** By touch at 390 by 800, A is stripped
   and has two rotten planks. From the top of the page, tap A's tag twice, 0.6 s apart. The page scrolls
   in between, so the second tap is on Repaired, and bills $77.00. At 360 by 640 it marks a rotten
   sheet. Undo takes either back, if it's noticed. Taps up to 0.45 s apart did no harm.
6. **A tap on the garage fixes how the house is cut.** Set up the house and garage as they're offered,
   and mark a plank in the garage's E. The house can no longer be cut into smaller sections, and the
   form says "Work has begun" on it, though it has no tap.
7. **A tab that's left open from before an update can erase the plan.** Keep a tab open on the build of
   bd105c2, which had no plans. Add a daily lunch in a tab of today's build, and mark a board in the old
   one. Lunch is gone from both, with no notice, and a reload doesn't bring it back.
