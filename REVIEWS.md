# Reviews

## 2027-01-08, at 1112207

### What I tried

All of it was on the built page, in Chromium.

- About 3,100 generated tables with groups, kept cells and cells hidden by hand, against a separate
  model. It checked the three rules, which kept cell wins, and the offers, and the warnings unless both
  sides had groups. It found no fault. Nor did 6,000 more with groups on both sides, but for 2 and 3 of
  the owner's list below.
- Odd pastes and files: other separators, line ends and encodings, repeated headings, huge numbers,
  formulas, and damaged recipes. Also odd thresholds, double clicks, Swap, both files, the copy and
  the printout.
- Choices that meet: bands, groups, renaming and leaving out, with new counts in between.
- 20,000 cells, from 141 by 141 to 20,000 by 1. The slowest step took 17 seconds.

### Bugs, worst first

The threshold is 5, and both kinds of total are published. T is:

    District,Nurse,Miner
    North,10,20
    East,90,95
    South,50,60
    West,70,80

**1. A band's cell that was hidden by hand gets printed, if one of its labels was missing when it was
hidden.** Paste T, and merge North and East as Upland. Paste T without East's line, and hide
Upland / Miner. Paste T again, and it's still hidden. Then leave North out.

- Right: `Upland,x,x,185`, as it is if East was there when the cell was hidden. East was in the band all
  along, and README.md says that a cell hidden by hand stays hidden while its labels are in the counts.
- Seen: `Upland,90,95,185`. Nothing in the table is hidden, and Export has no warning.
- Splitting Upland in place of leaving North out prints `East,90,95,185`, where `East,x,x,185` is right.
  Upland / Miner is also printed if the next counts have East and lack North, and you forget North.
- Keep visible has the same fault. After the split only North / Miner is kept, though README.md says
  that keeping a band's cell keeps each of its labels'.

**2. A label doesn't return to its band or its group, if another label had its name meanwhile.** Paste T,
and merge North and East as Upland. Leave North out, rename West to North, unmap West, and bring North
back.

- Right: `Upland,100,115,215`, since README.md says that a spelling is brought back to its band.
- Seen: `North,10,20,30` and `Upland,90,95,185`, with no notice.
- With a group: paste T, and group North and East as Upland. Map North to South, rename West to North,
  unmap West, and unmap North. README.md says that it returns to the group that it had, which gives
  `Upland total,100,115,215`. North is in no group, and the page has `Upland total,90,95,185`.

**3. Codes with a hyphen get a band's name that says none of them.** Paste `Ward,Nurse` with the lines
`1-1,20`, `1-2,40`, `2-1,30` and `3-1,50`. Merge 1-2 and 3-1, and type no name.

- Right: `1-2 + 3-1`, since README.md says that a band that the page names holds just what its name says.
- Seen: the row `1 to 1,90,90`. The name is shown before the merge, so she may notice.

### For the owner to decide

README.md names or allows each of these, but each could hurt.

1. **A subtotal under a plain name is counted as people.** With `District,Nurse,Miner` and the lines
   `North,10,2`, `East,40,30`, `Upland,50,32`, `South,50,6` and `West,70,80`, North's 2 is Upland's 32 less
   East's 30, and there's no warning. It's harder to see if a band has that name. On T, merge North and
   East as Upland, and add the line `Upland,100,115`. It's added into the band, which doubles, and has no
   row of its own to notice. Should the page ask when a pasted label has a band's or a group's name?
2. **An offer can hide a kept cell that it doesn't name.** Paste `District,Nurse,Miner,Cook` with
   `North,1,1,20` and `South,50,1,0`. Group both rows as G, Nurse as U, and the other columns as V. Keep
   South / U total, G total / Total, Total / U total and North / Cook, in that order. The offer for
   North / U total says that it would stop keeping South / U total. Taking it hides North / Cook too, as an
   earlier kept cell now wins. Review only says so afterwards. Should the offer?
3. **With groups on both sides, an offer can end a keeping needlessly.** The ticket says that it avoids
   kept cells where it can. Paste `District,Nurse,Miner,Cook` with `North,50,1,1` and `South,30,1,50`. Group
   South as Lowland, and Miner and Cook as Trades. Keep Total / Total and Total / Nurse. The offer for
   North / Trades total gives up Total / Nurse, though hiding South / Cook ends that warning and keeps both.
4. **With groups on both sides, a small count can be fixed with no warning.** Below, A / R is 2, and the
   other 15 plain cells are 10. The other x's were hidden by hand, and the sums leave A / R no value but 2.
   It took a search to find: no generated table had a count that its sums alone fix and no warning.

       D,P,Q,U total,R,S,V total,Total
       A,x,10,x,x,x,x,32
       B,10,x,x,x,10,x,40
       G total,x,x,40,x,x,32,72
       C,x,10,x,10,x,x,40
       D,10,x,x,x,10,x,40
       H total,x,x,40,x,x,40,80
       Total,40,40,80,32,40,72,152

5. **A new spelling undoes a choice.** If the next counts have EAST for East, its cell that was hidden by
   hand is printed. Export warns, but doesn't stop. If East was left out, EAST is published with no notice
   at all. Should a left-out label be called missing too?
6. **A misread paste is published as exact.** Each of these gives a table with no question:
   - `District,Nurse,Miner` with `North,12,30`, `South,-,40` and `East,-,20` is read as a list, with columns
     named 12 and -. So it is with `<5` for `-`.
   - `District,Code,Count` with `North,2211,3`, `South,2211,40`, `East,2211,50` and `East,3300,6` is read as
     a table, and the codes are added up to 9,933 people. Counts only says that it added repeated pairs.
   - Under `District,2025,2026`, a second block's headings `Region,2025,2026` count as 4,051 people.
   - `Nurse,Miner,Cook` with `20,9,30` has a row named 20, and a row named `3p` is printed as it is.
7. **"Load the example" resets the recipe.** Set the threshold to 10, empty the counts and load the
   example, and it's 5, with no notice. Undo brings it back. Should that button keep her choices, as
   pasting does?

## 2027-01-08, a second look, at 85e3bf4

The code is the same as for the review above, whose findings aren't repeated.

### What I tried

All of it was on the built page, in Chromium.

- Labels that are changed in a period whose counts lack one of their spellings, and counts whose
  columns come in another order. Also lines with no counts, and labels such as `__proto__`.
- The keyboard's undo together with the page's own Undo, Start afresh and Open a file.
- Long labels, narrow windows, dark mode, and a printout of seven pages.
- 71 random runs of 40 steps, on both sides of the table. They compared Review with the preview,
  undid and redid the choices, and checked what a merge says it saves. Each ended by comparing the
  file and the copy with the preview, and opening the recipe in a fresh page. They found no fault.
- 200,000 lines, a table of 2 by 10,000, a lookup of 10,000 lines, and 10,000 missing labels. The
  slowest case was a list with 1,000 long, similar occupations, where a change took 17 seconds.

### Bugs, worst first

The threshold is 5 unless it's given, both kinds of total are published, and T is as above.

**1. A label that's left out, mapped or renamed loses its own spelling, if the counts only have a stray
one at the time.** Paste T with the line `EAST,7,8` added, and map EAST to East. Paste T with EAST for
East, which still shows as East, and leave East out. Then paste T.

- Right: East is still left out, and the last row is `Total,130,160,290`, as it is if East was left out
  one paste earlier. README.md says that leaving a label out moves all of its spellings, including any
  that these counts lack.
- Seen: `East,90,95,185` is published, with `Total,220,255,475`. Neither Counts nor Export has a notice.
- Mapping East to South in place of leaving it out goes the same way. East gets its own row back with no
  notice, where `South,140,155,295` is right.
- If North and East were merged as Upland first, renaming East to Eastern gives `Upland,10,20,30` and a
  row for East, where `Upland,100,115,215` is right. Here Eastern is named as missing.
- README.md lists that rule as proved, so the sentence says too much until this is mended.

**2. Ctrl+Z in the counts brings back old counts, and can double them and print a small one.** Paste these
lines, with a line break after the last. North / Miner is hidden.

    North,Nurse,10
    North,Miner,3
    East,Nurse,40
    East,Miner,30

Select them all, and paste `North,Nurse,11` and a line break over them. Click Undo, which brings them
back. Then click in the counts, and press Ctrl+Z.

- Right: an earlier state, or no change. An undo shouldn't make counts that she never had, and SPEC.md
  says that every visible count is exact.
- Seen: the four lines are there twice. The table is `North,20,6,26`, `East,80,60,140` and
  `Total,100,66,166`, with nothing hidden. Counts says that it added 4 repeated counts, and Export has no
  warning. With T, the repeated text stops the table.
- Start afresh puts the caret in the counts, so there it takes no click. Paste T, set the threshold to 20,
  and paste T with `North,12,21` over it. Click Start afresh, and press Ctrl+Z. The right table has
  `North,x,x,33`, as the Undo button gives. The page has the *earlier* counts, with `North,10,20,30`
  printed and the threshold at 5, and it looks as if the undo had worked.

**3. One long row label covers every cell in Review.** In a window 1,366 pixels wide, paste
`District,Nurse,Miner`, the 14 lines `District 1,20,30` to `District 14,20,30`, and `Isle,50,2`. Merge the
14 districts, and type no name.

- Right: the counts can be seen and clicked, since SPEC.md says that she can click any hidden cell for
  its reason.
- Seen: the column of labels fills Review, however it's scrolled. No count can be seen, or clicked to hide
  it, keep it or read its reason. The published table is right.
- A pasted label does it too, at about 100 characters in a window 1,024 wide. At a phone's 360,
  "Business and administration associate professionals" is enough.

### For the owner to decide

1. **A split can merge.** On T, merge North and East as Upland, and South and West under the name North.
   Split Upland. North gets no row of its own, and is added to the other band, as `North,130,160,290`,
   with no notice. The page refuses this split only if the two are in different groups. Should it always?
2. **A line with no counts is published as a row of zeros.** Paste `District,Nurse,Miner,Cook` with
   `Upland,,,`, `North,10,2,30`, `East,40,30,50` and `Note: North has 2 miners,,,`. The table has
   `Upland,0,0,0,0`, and prints the note as a row's label. Counts only says that it took 6 blank cells as
   zero. Should the page ask about a wholly blank row, which is often a heading or a footnote?
3. **A recipe can't be turned to fit counts that come the other way round.** Hide East / Miner in a list
   headed `District,Job,N`, and paste the same counts as `Job,District,N`. The cell is printed, and both
   labels are named as missing. Swap turns the choices too, so they're still missing, and she has to
   reorder the counts elsewhere or choose again. Should the page offer to turn just the counts?
