# Reviews

## 2027-01-08, after tenths of a decibel (6bcac43)

Three small bugs. No level, margin or chain of hops was wrong.

Rig Q is the ticket's: an antenna that gains 2.5 dB, 7 m of cable at 0.5 dB per meter, a connector
that loses 0.4 dB, and a splitter that loses 3.6 dB. "The old page" is the build of d17cc94.

### What I tried

All of it was on the built site, in Chromium.

- 1,500 readings through 500 random rigs on Your rig, against exact arithmetic, at the mark and at
  the ends of the range too.
- About 1,500 path questions with a random rig ticked, each answered from the sign's words, rightly
  or with one of the slips that README.md lists.
- 900 stops in a row, with misses, picked skills and reloads, against a calculator and a count of
  the practice that's owed.
- Odd entries, such as `.4`, `0,400`, `3,600`, `1/2` and `-96.0`, and the edges of a part and a
  reading.
- Two tabs, full storage, double clicks, a phone's width, the old page's saves, an old tab that's
  still open, and a rollback.

### Bugs

1. **A double click on a part's ✕ removes two parts, and saves that.**
   - Input: build Q on Your rig, and double-click the cable's ✕.
   - Right answer: only the cable goes, since that's the only part that he pointed at. The drill's
     "Drive on" and "Show me" already ignore a double click's second half.
   - What it did: the connector went too. The kept rig is now the antenna and the splitter, which
     levels and drills then use, and there's no undo. It does the same at a phone's width.
2. **A double click on a skill, on the twelfth verdict, throws away the drive's log.**
   - Input: in a window 1,200 pixels wide, answer twelve questions. While the button says "See the
     log", double-click Tens under Your coverage.
   - Right answer: the log, and then Tens. README.md says "The log comes before a skill that's
     picked on the twelfth verdict."
   - What it did: it went on to "Stop 1 of 12" of a new drive, with no time to read the log. The
     twelve answers are gone from the save. The bars are kept.
3. **An old save's verdict changes, and its button names a detour that doesn't come.**
   - Input: on the old page, get Pass or fail through an antenna that gains 4 dB, 12 m at 0.5 dB per
     meter and a splitter that loses 3 dB, with a reading of −96 dBm and a mark of −95 dBm. Answer
     "−96 dB". It says "Not quite", and "Take a detour: Pass or fail". Then load this page.
   - Right answer: the verdict and the detour agree. The ticket says that "today's saves open as
     they were".
   - What it did: it said "A level in place of a ratio", and "Take a detour: Level or ratio".
     Pressing that began "Detour: Pass or fail".

### For the owner to decide

Each of these is known or looks deliberate, and I saw each one happen.

1. **Should all three path skills drill a rig whose sum has a tenth?** The ticket says that "Drill
   my rig" takes such a rig, but only Pass or fail does. With Q's antenna at 3 dB, the sum is
   −4.5 dB, and Along the path and Working back deal made-up paths. The screen says so. Most rigs
   that are copied from data sheets will have such a sum. Drilling them needs a finer hop, or an
   exception to SPEC.md's rule that the hops add up exactly.
2. **Should an answer that's 0.1 dB out still be Right on a rig in tenths?** Drill an antenna that
   gains 5 dB, 10 m at 0.5 dB per meter and a connector that loses 0.1 dB. On Pass or fail, the
   reading minus the mark is then always Right. Five answers that ignored the path earned five bars.
3. **Should a slip that fits exactly beat one that's 0.1 dB off?** Take an antenna that gains
   3.1 dB, a connector that loses 0.4 dB and an adapter that loses 0.7 dB, with −80 dBm outside.
   −77.3 dBm is exactly the adapter left out. The page says "The connector went the wrong way",
   which would be −77.2, and sends him to Up or down.
4. **Is a copied reading without its minus "A level in place of a ratio"?** In the ticket's case 5,
   "96 dB" is "Not quite". A question that gives two readings has a rule for that.
5. **Does a rollback have to keep progress?** The old page can't read a rig that this one saved, or
   a drive with a path in it. It opens with no bars and the starting rig, and says nothing. After
   one answer there, going back to this page doesn't bring the bars back, though their text is still
   under "drive.unread". An old tab that was merely left open overwrote nothing.
