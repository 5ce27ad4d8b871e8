# Reviews

## 2027-01-09, of 8b80e80

One bug was found. Unless it says otherwise, a case has the ticket's price and small print, linked,
in an advertisement of 30 s at 25 frames a second, under the starting rules.

**Tried,** in Chromium with real keys and clicks: 135 generated advertisements with showings, cards,
covers and letters that change size. Each was compared with a separate model, as opened, after its
suggestions, and after a cut and its Undo. Their needs, shortfalls, flagged frames, cuts and
refusals all agreed. By hand: odd lengths and frames, an entry left unfinished by a click or a drag,
a cut during play and with a video, a reload, a second tab, full storage, clearing Recent, other
scripts, and 60 boxes at 180 s and 60 frames a second.

### Bug: Ctrl+Z after a cut puts back the length but not the boxes

- **Input.** The price is in 100–599 and the small print in 100–549, so one condition is missed.
  Type 20 in "Length (seconds)" and press Enter. The notice says "Undo brings them back". Press
  Ctrl+Z, which the page lists as Undo, with the cursor still in that field. Then click "Draft
  note".
- **Right answer.** 30 s, with 100–599 and 100–549 and the missed condition, as the Undo button
  gives. The ticket says "One Undo puts back the length and every box, link, tick and mark exactly".
- **What it did.** The field goes back to 30 while the timeline stays at 20 s, however often Ctrl+Z
  is pressed. On the click, or on Enter, the advertisement becomes 30 s long with both boxes still
  cut to 100–499. So it looks undone, and the note passes the 30 s film: "One reader can read it
  all". There's no warning. It now takes two Undos to get the boxes back, and after a reload they're
  gone for good.
- **Also seen.** On the opening example, entering 12 and doing the same gives 20 s without Claim 3,
  Small print 3 or Picture 2. After a cut by the field's down arrow, Ctrl+Z does nothing. In "First
  frame", entering 700 for a price in 100–599, then Ctrl+Z and a click, leaves it in 100–749.

### For the owner to decide

Each of these follows the ticket or README.md, and could still hurt a user.

1. **A cut can invent a fault in frames that it didn't touch,** since the end size is rounded down.
   The price is in 300–599, and the small print in 0–599 grows from 24 to 36, which passes. Enter
   20, and the note says that it's too small in 300–332. With the price in 300–600 and small print
   in 0–600 that grows from 29 to 31, entering 24 takes its legible frames from 301 to 1.
2. **A cut can clear a fault in frames that it didn't touch,** since the box is fitted again. The
   price is in 200–599, and the small print in 100–749 grows from 30 to 70. A picture in front, with
   left 110, top 890 and width 300, covers it in 200–299, which are flagged. Enter 20, and it
   passes.
3. **The cut that most needs a note is refused** (the open question in README.md). The mobile
   example can't be cut to 8 s, nor the car loan to 10 s, though the ticket leaves such a box out.
   Delete Small print 3 from the mobile example, as the warning suggests, and the 8 s cut passes
   with no word of the price rise that it lost.
4. **A cut keeps no copy of the long version.** It isn't put in Recent, and Undo ends at a reload.
   The field's down arrow and then its up arrow also give the old length with its last second
   emptied.
5. **A suggestion can flag frames that were sound,** if the link has no more flagged in all. The
   price is in 100–299, and the small print in 100–139 grows from 27 to 32. "Hold Small print 1
   until frame 248" newly flags 124–139, while the total falls from 184 to 140.
6. **Text without spaces is passed too easily, or refused.** 34 characters of Japanese small print
   count as one word, need 17 frames and pass, with a query. A line of 38 at 40 px is refused as not
   fitting the picture, though 38 letters of that size take about 1,520 of its 1,920 px.
7. **A new frame rate can clear a missed condition.** With the price in 12–99 and the small print in
   13–99, choosing 24 does. The page warns of it, but the note doesn't.
8. **A pass allows a covered end card, and a condition that's read after its price has gone.** A
   picture wholly over a price's second showing passes. So does a price in 100–134, which takes all
   those frames to read, with its small print in 100–299.

## 2027-01-09, a second review, of 4c58b41

Two more bugs were found. The code hasn't changed since the review above, so its bug is still there.
Cases begin as they do above.

**Tried,** in Chromium with real keys, clicks and touches:

- About 130 random sessions of 45 actions each, with keys pressed in the middle of drags. The
  timeline and the form agreed with the saved work at each step, and nothing panicked. Undoing it
  all with the button, redoing it, reloading, and opening it as a file each gave the right work.
- A real video with numbered frames. It was on the playhead's frame when paused, and within one
  frame in play, at half speed and on a replay. Also an upright one, and ones that give no length.
- A browser killed from 0.05 s to 3 s after an edit, a frozen tab, and Back to a tab that another
  had overtaken. No work was lost.
- Ctrl+Z after other kinds of change, shortcuts from a list box and behind the dialog, an input
  method, fractions in the box's fields, odd names in Save, a full Recent on a phone, and leaving
  the largest advertisement while its suggestions were being sought.

### Bug 1: Ctrl+Z changes another field, and can put back the wrong reading speed

This is akin to the bug above, but what changes is an earlier entry, in a field that the cursor
isn't in. Each case starts from a reload.

- **Input.** Both texts are in 600–749. Enter 120 in "Words a minute", which gives an overload with
  150 frames available and 170 needed. Click in "Length (seconds)", and press the down arrow. The
  notice says "Cut to 29 s" and "Undo brings them back". Press Ctrl+Z, and then click "Draft note".
- **Right answer.** 30 s, with both in 600–749, at 120 words a minute, and "Too much to read". The
  page lists Ctrl+Z as Undo, and one Undo takes back a cut and nothing else.
- **What it did.** The cut stays, and "Words a minute" goes back to 240. On the click, the verdict
  becomes "One reader can read it all". There's no warning, and the office's speed is still 240
  after a reload.
- **It erases wording too.** Paste the wording into a blank small print, link it to the price, and
  press Ctrl+Z. The link stays, and the whole wording goes. If it was typed, only its end goes. The
  Undo button brings it back, but not after a reload.
- **Also seen.** With the price in 100–599 and the small print in 100–549, paste " Price rises by £4
  every April." at the end of the small print. Remove its link by the ×, and press Ctrl+Z. The link
  stays off and the pasted sentence goes, so the note passes it, with a query. And after New, typing
  a name, "Add claim" and Ctrl+Z keeps the claim and erases the name.

### Bug 2: on a touch screen, dragging another box drops the number that was just typed

- **Input.** Both texts are in 100–599. With touch emulated, tap Small print 1, and type 549 in
  "Last frame", without Enter. Then hold the price in the picture with a finger, and drag it down a
  little. Dragging its bar on the timeline does the same.
- **Right answer.** The small print is in 100–549, and its condition is missed. That's what the same
  drag gives with a mouse, and a tap on the price's bar keeps the entry too. README.md says that an
  entry that's refused gets a warning.
- **What it did.** The price moves, the small print stays in 100–599, and it passes. There's no
  warning.

### For the owner to decide

1. **A slip that's typed and deleted can clear a fault.** The small print has top 1000, and a
   picture in front of it runs right across from top 1040, so it's never legible. At the end of its
   wording, press Enter, x and Backspace twice. The words are as they were, but the box moved up to
   972 to fit two lines and stays there. It passes, with no warning.
2. **The note gives only one of two reasons.** Small print at font size 24 that's under a picture is
   only said to be "covered by Picture 1", and gets no suggestion. An advertiser who moves the
   picture will fail again, for a size that the note never raised.
3. **Show again speeds up letters that grow, where a cut doesn't.** Small print in 100–299 grows
   from 20 to 60. Shown again at 700, it's cut off at 749 and still ends at 60. At its own pace it
   would have reached 29, and never been legible.
4. **A film of 6.52 s is reviewed as 7 s,** with no notice when its video is chosen. So a box can be
   given 12 frames that the film doesn't have. A video that gives no length, as one recorded by
   Chromium doesn't, leaves the timeline as it was, also with no notice.
