# Reviews

## 2027-01-09, of 8b80e80

One bug was found. Unless it says otherwise, a case has the ticket's price and small print, linked,
in an advertisement of 30 s at 25 frames a second, under the starting rules.

**Tried,** in Chromium with real keys and clicks: 135 generated advertisements with showings, cards,
covers and letters that change size. Each was compared with a separate model, as opened, after its
suggestions, and after a cut and its Undo. Their needs, shortfalls, flagged frames, cuts and
refusals all agreed. By hand: odd lengths and frames, an entry left unfinished by a click or a drag,
a cut during play and with a video, a reload, a second tab, full storage, clearing Recent, other
scripts, and 60 boxes at 180 s and 60 frames a second.

### Bug: Ctrl+Z after a cut puts back the length but not the boxes

- **Input.** The price is in 100–599 and the small print in 100–549, so one condition is missed.
  Type 20 in "Length (seconds)" and press Enter. The notice says "Undo brings them back". Press
  Ctrl+Z, which the page lists as Undo, with the cursor still in that field. Then click "Draft
  note".
- **Right answer.** 30 s, with 100–599 and 100–549 and the missed condition, as the Undo button
  gives. The ticket says "One Undo puts back the length and every box, link, tick and mark exactly".
- **What it did.** The field goes back to 30 while the timeline stays at 20 s, however often Ctrl+Z
  is pressed. On the click, or on Enter, the advertisement becomes 30 s long with both boxes still
  cut to 100–499. So it looks undone, and the note passes the 30 s film: "One reader can read it
  all". There's no warning. It now takes two Undos to get the boxes back, and after a reload they're
  gone for good.
- **Also seen.** On the opening example, entering 12 and doing the same gives 20 s without Claim 3,
  Small print 3 or Picture 2. After a cut by the field's down arrow, Ctrl+Z does nothing. In "First
  frame", entering 700 for a price in 100–599, then Ctrl+Z and a click, leaves it in 100–749.

### For the owner to decide

Each of these follows the ticket or README.md, and could still hurt a user.

1. **A cut can invent a fault in frames that it didn't touch,** since the end size is rounded down.
   The price is in 300–599, and the small print in 0–599 grows from 24 to 36, which passes. Enter
   20, and the note says that it's too small in 300–332. With the price in 300–600 and small print
   in 0–600 that grows from 29 to 31, entering 24 takes its legible frames from 301 to 1.
2. **A cut can clear a fault in frames that it didn't touch,** since the box is fitted again. The
   price is in 200–599, and the small print in 100–749 grows from 30 to 70. A picture in front, with
   left 110, top 890 and width 300, covers it in 200–299, which are flagged. Enter 20, and it
   passes.
3. **The cut that most needs a note is refused** (the open question in README.md). The mobile
   example can't be cut to 8 s, nor the car loan to 10 s, though the ticket leaves such a box out.
   Delete Small print 3 from the mobile example, as the warning suggests, and the 8 s cut passes
   with no word of the price rise that it lost.
4. **A cut keeps no copy of the long version.** It isn't put in Recent, and Undo ends at a reload.
   The field's down arrow and then its up arrow also give the old length with its last second
   emptied.
5. **A suggestion can flag frames that were sound,** if the link has no more flagged in all. The
   price is in 100–299, and the small print in 100–139 grows from 27 to 32. "Hold Small print 1
   until frame 248" newly flags 124–139, while the total falls from 184 to 140.
6. **Text without spaces is passed too easily, or refused.** 34 characters of Japanese small print
   count as one word, need 17 frames and pass, with a query. A line of 38 at 40 px is refused as not
   fitting the picture, though 38 letters of that size take about 1,520 of its 1,920 px.
7. **A new frame rate can clear a missed condition.** With the price in 12–99 and the small print in
   13–99, choosing 24 does. The page warns of it, but the note doesn't.
8. **A pass allows a covered end card, and a condition that's read after its price has gone.** A
   picture wholly over a price's second showing passes. So does a price in 100–134, which takes all
   those frames to read, with its small print in 100–299.
