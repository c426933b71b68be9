# Reviews

## 2027-01-08, after tenths of a decibel (6bcac43)

Three small bugs. No level, margin or chain of hops was wrong.

Rig Q is the ticket's: an antenna that gains 2.5 dB, 7 m of cable at 0.5 dB per meter, a connector
that loses 0.4 dB, and a splitter that loses 3.6 dB. "The old page" is the build of d17cc94.

### What I tried

All of it was on the built site, in Chromium.

- 1,500 readings through 500 random rigs on Your rig, against exact arithmetic, at the mark and at
  the ends of the range too.
- About 1,500 path questions with a random rig ticked, each answered from the sign's words, rightly
  or with one of the slips that README.md lists.
- 900 stops in a row, with misses, picked skills and reloads, against a calculator and a count of
  the practice that's owed.
- Odd entries, such as `.4`, `0,400`, `3,600`, `1/2` and `-96.0`, and the edges of a part and a
  reading.
- Two tabs, full storage, double clicks, a phone's width, the old page's saves, an old tab that's
  still open, and a rollback.

### Bugs

1. **A double click on a part's ✕ removes two parts, and saves that.**
   - Input: build Q on Your rig, and double-click the cable's ✕.
   - Right answer: only the cable goes, since that's the only part that he pointed at. The drill's
     "Drive on" and "Show me" already ignore a double click's second half.
   - What it did: the connector went too. The kept rig is now the antenna and the splitter, which
     levels and drills then use, and there's no undo. It does the same at a phone's width.
2. **A double click on a skill, on the twelfth verdict, throws away the drive's log.**
   - Input: in a window 1,200 pixels wide, answer twelve questions. While the button says "See the
     log", double-click Tens under Your coverage.
   - Right answer: the log, and then Tens. README.md says "The log comes before a skill that's
     picked on the twelfth verdict."
   - What it did: it went on to "Stop 1 of 12" of a new drive, with no time to read the log. The
     twelve answers are gone from the save. The bars are kept.
3. **An old save's verdict changes, and its button names a detour that doesn't come.**
   - Input: on the old page, get Pass or fail through an antenna that gains 4 dB, 12 m at 0.5 dB per
     meter and a splitter that loses 3 dB, with a reading of −96 dBm and a mark of −95 dBm. Answer
     "−96 dB". It says "Not quite", and "Take a detour: Pass or fail". Then load this page.
   - Right answer: the verdict and the detour agree. The ticket says that "today's saves open as
     they were".
   - What it did: it said "A level in place of a ratio", and "Take a detour: Level or ratio".
     Pressing that began "Detour: Pass or fail".

### For the owner to decide

Each of these is known or looks deliberate, and I saw each one happen.

1. **Should all three path skills drill a rig whose sum has a tenth?** The ticket says that "Drill
   my rig" takes such a rig, but only Pass or fail does. With Q's antenna at 3 dB, the sum is
   −4.5 dB, and Along the path and Working back deal made-up paths. The screen says so. Most rigs
   that are copied from data sheets will have such a sum. Drilling them needs a finer hop, or an
   exception to SPEC.md's rule that the hops add up exactly.
2. **Should an answer that's 0.1 dB out still be Right on a rig in tenths?** Drill an antenna that
   gains 5 dB, 10 m at 0.5 dB per meter and a connector that loses 0.1 dB. On Pass or fail, the
   reading minus the mark is then always Right. Five answers that ignored the path earned five bars.
3. **Should a slip that fits exactly beat one that's 0.1 dB off?** Take an antenna that gains
   3.1 dB, a connector that loses 0.4 dB and an adapter that loses 0.7 dB, with −80 dBm outside.
   −77.3 dBm is exactly the adapter left out. The page says "The connector went the wrong way",
   which would be −77.2, and sends him to Up or down.
4. **Is a copied reading without its minus "A level in place of a ratio"?** In the ticket's case 5,
   "96 dB" is "Not quite". A question that gives two readings has a rule for that.
5. **Does a rollback have to keep progress?** The old page can't read a rig that this one saved, or
   a drive with a path in it. It opens with no bars and the starting rig, and says nothing. After
   one answer there, going back to this page doesn't bring the bars back, though their text is still
   under "drive.unread". An old tab that was merely left open overwrote nothing.

## 2027-01-08, a second look, away from the paths (e6278dc)

No new bug. The code hasn't changed since the review above, so its three bugs are still open.

### What I tried

All of it was on the built site, in Chromium. Touch, phones and high contrast were emulated.

- All 10,201 pairs on Compare readings, against a calculator: the sign, each row of the working and
  the van's place. I read the crib sheet's table too.
- About 6,500 verdicts on 280 questions from the first eight skills, loaded as saves. They had every
  mix of hops that's right and fits, the ratios that those lead to, reversed and random hops, wrong
  units, and numbers on each side of the tolerance.
- About 130 typed answers, with the usual slips, zero, a million, 400 digits, and odd dashes, spaces
  and fractions.
- Quick clicks and taps on the hop keys, on Undo and on Compare's buttons, all of which counted.
  Double clicks and taps on the drill's buttons at eight window sizes, where the second half never
  pressed what had moved under it. A held Enter, and a drive by keyboard alone.
- Going Back to a page after another tab had changed the rig and the drive, a frozen tab, blocked
  storage, saves that were cut short, and the site in a subfolder.
- Editing a rig: changing a part's kind, emptying the rig and building it again, editing beside a
  blank part, Ctrl+Z, figures of a million, and a reload in the middle of a field.
- Dark mode, high contrast, large text, and screens from 320 pixels wide.

### For the owner to decide

An owner could fairly accept each of these, and I saw each one happen.

1. **Should a stage that's left out be named, as a path's part is?** A signal arrives at −80 dBm,
   the antenna gains 10 dB and the cable loses 3 dB. −70 dBm forgets the cable, but is "Miscounted
   the threes", and −83 dBm is "Miscounted the tens". Each costs a bar on that hop, and starts its
   detour. So does −80 dBm for two signals of −80 dBm, which goes to Threes and not to Signals
   together. README.md says that a slip can be the wrong guess.
2. **Should an answer that could be read two ways be asked again, and not marked wrong?** `2.000` for
   33 dB is read as 2, even in a German browser. `3,981` for 6 dB is read as thousands, as README.md
   says. Both are "Not quite", which is a miss, though someone who writes a decimal comma meant the
   right number.
3. **Should the page take its own words for an answer?** It says "It’s 40 times weaker", but typing
   `40 times weaker` gets "That isn’t a number I can use". That costs no bar.
4. **Does a look at Compare readings count as help?** With four bars on Tens and threes, and −80 to
   −96 dBm on the sign, Compare readings gave the hops and the answer. Typing that earned the fifth
   bar, which is "for doing it in your head". Rule 9 only counts hops that are laid on the question.
5. **Should the page say when it can't read a save?** With the drive or the rig cut short, it opens
   as on a first visit and says nothing, as after the rollback above. It does say when it can't save.
6. **Does it have to suit high contrast, or the smallest screens?** No answer was wrong in either.
   - With forced colors, the coverage bars, the power bars and the cone are all invisible, though
     the text still says "The cone marks where you landed".
   - At 320 pixels, the score "11 right" is cut to "11 ri". With text at 150%, the score is cut at
     390 pixels too.
