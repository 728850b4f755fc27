# Reviews

## 2027-01-09, of a392393

I drove the built page in Chromium. Unless an example says otherwise, the charts are `chart R Leo`, `A 6.0`, `B 7.0`, `C 8.0`, `chart Mira`, `A 3.0`, `B 4.0`. Lines 1 to 4 of the notes are `observer ABC`, `clock UT`, `dates evening` and `star R Leo`, and the example gives the lines from 5 on.

### Bugs, worst first

**1. A note on a `star` or `observer` line is dropped, and nothing says so.**

    2024-03-09 21:00 =A
    star Mira 22:00 A1V1B, B-5
    star R Leo
    23:00 =B

- Right: line 6 is listed, or Mira has a row of 3.50. The ticket says "No estimate is dropped unnoticed. Each is in the table, unless its line is listed or set aside."
- Seen: R Leo has 6.00 and 7.00, and Mira has no row. Nothing is listed or flagged, and the page says "Dated 2 notes" and "Nothing looks out of place".
- The same happens when `2024-03-09 22:00 A1V1B` is pasted onto the end of a last line `star Mira`, and with `observer DEF 2024-03-09 22:00 A1V1B` above another `observer` line. A log that has every note in this form, as in `star R Leo 21:00 A2V3B`, gives no rows and lists nothing.

**2. A note that runs into a heading with no space after its colon doesn't end the log.** This is minor, since it takes two slips and the line itself is listed.

    2024-03-09 21:00 =Astar:Mira
    22:00 =B

- Right: lines 5 and 6 are both listed, and there's no row. README.md says that a line with "a heading's word further on, as when one paste runs on from another" ends the log. It does so for `21:00 =Astar Mira` and for `2024-03-09 star:Mira`.
- Seen: only line 5 is listed, and Mira's note is submitted as R Leo, 7.00. Likewise, the notes below `21:00 =Aobserver:DEF` are submitted as ABC's, and those below `22:00 =B edition:2011` stay on the edition above.

### For the owner to decide

I saw each of these. README.md names most of them, and you've accepted some before, but each can put a wrong row in a submission or lose a right one.

- **A note that's pasted onto the end of a remark is lost.** `21:00 =A # haze21:30 =B` gives one row, and nothing is listed. So do notes below a remark whose line breaks are U+2028 or a vertical tab, which word processors use as soft breaks.
- **A heading that's lost in a remark moves the notes below it,** with nothing listed. Below `21:00 =A # hazestar Mira`, `22:00 A1V1B` is R Leo at 6.50, and not Mira at 3.50. A lost `observer` line with no `clock` after it credits the wrong observer, and a lost `edition` line keeps the old edition. In the charts, `A 6.0 # oldchart Mira` and then `C 3.8` gives R Leo a C of 3.8.
- **A limit that contradicts its own line isn't flagged.** `2024-03-09 21:00 =A, <C` submits both 6.00 and <8.00, for one observer at one moment.
- **A missing date is flagged only on the first row after it.** In a calendar log, `23:50 =A`, `00:05 =A`, `01:00 =B` puts the last two a day early, and flags only 00:05. With `star Mira` before 00:05, nothing is flagged.
- **Some listed lines leave wrong rows below them.** Nights below `2024-03-10 Mira` stay with R Leo, and those below `2024-03-10 editon 2011` stay on the old edition. After a refused `clock UT+9` whose `observer` line was lost, its writer's next log is still read in UT.
- **`editon 026.04` in a chart is a star,** so the stars below it join the edition above, and nothing is listed unless a label repeats.
- **`clock Etc/GMT+5` is ten hours from `clock GMT+5`.** 23:00 is 04:00 UT with the first, and 18:00 UT with the second. That's the time zone database's convention, but README.md names the two together, and nothing warns of it.
- **An evening log's 07:30 is the next morning,** and isn't flagged.
- **A crash loses the latest work.** A note that was entered two seconds before Chromium was killed was gone when it restarted.

### Tried, and found sound

- The proved rules, against a separate model: 250 generated notebooks and 14,738 rows, in both downloads and after accepting revisions. They had editions, links, several estimates to a line, limits, flawed and set-aside lines, negative magnitudes, changes of the clocks, and windows of 0, 15 and 720 minutes.
- The years 1583 and 9998, clocks before 1970, labels made of digits, decimal commas, formulas in remarks, and the same notes pasted twice.
- Typing good and bad values in the fields, revising through a link, Set aside and Put back, Undo, New, Save, Open with bad files, two tabs, full storage and a damaged notebook.
- 20,000 notes, 400 revised charts, and one line of 6,000 estimates. No step took over two seconds.

## 2027-01-09, a second review, of 40f571d

The code is the same as above, so those two bugs are still open. I drove the built page in Chromium, and looked mostly at choosing points, the keyboard, the table and the browser. The examples begin as above.

### Bugs, worst first

**1. Choosing a limit can show another edition's comparison stars, so the wrong star gets revised.** The charts are `chart R Leo`, `edition 1972`, `A 6.0`, `B 7.0`, `edition 2011`, `A 6.8`, `B 7.8`.

    edition 1972
    2024-03-09 21:00 =B
    edition 2011
    21:05 =A, <B

Choose the row <7.80, in the table or with the curve's arrow keys.

- Right: the comparison stars are edition 2011's, with B at 7.80. README.md says that choosing a point shows its first note's edition, and this point's only note is on 2011. They are 2011's if line 8 is `21:05 <B, =A`, or is split in two.
- Seen: the working says "On edition 2011. Fainter than B, which is 7.80", but beside it are edition 1972's stars, with B at 7.00. Typing 7.9 in B's field leaves the limit at <7.80, and moves the other row from 6.90 to 7.35.

**2. After Set aside, the keys for undo and redo garble the notes.** This is minor, since the garbled line is listed, and the toolbar's Undo mends it.

With `2024-03-09 21:00 =A` as line 5, type `22:00 =B` as line 6. Choose the 21:00 row, and set it aside. Click in the notes, and press Ctrl+Z twice and then Ctrl+Shift+Z.

- Right: the keys step back and forward through texts that the notes have had, as they do if nothing was set aside, or else they do nothing.
- Seen: Ctrl+Z changes nothing. Ctrl+Shift+Z makes line 6 `22:00 =B22:0022:00 =B`, which is saved, and its row leaves the table.

### For the owner to decide

I saw each of these, and README.md warns of none.

- **Names that differ only after a # are one variable.** Novae are often written so. With `chart Nova Sgr 2015 #1`, `95 9.5`, `chart Nova Sgr 2015 #2`, `45 4.5`, and `star` lines to match, both stars' notes are submitted as "Nova Sgr 2015", with nothing listed. Two that are made within the window are averaged.
- **A night that spans two months can be a month late.** `31/1 Jan 2025 22:00 =A`, meant as New Year's Eve, is dated 31 January 2025, and isn't flagged. The text could mean either night.
- **Any line that begins with "observer" names one.** With `Observer location: Leeds` between `observer ABC` and `clock UT`, the log is submitted as LOCATION: LEEDS's, with nothing listed.
- **The button beside a linked star doesn't take back what was typed there.** With `B 7.0 -> same as 2011 A`, type 7.2 in B's field, and press "Put B back to 7.00". The link goes, but 2011's A stays revised from 6.8 to 7.2, on an edition that isn't showing.
- **Download ignores the table's filters.** With only Mira showing, the file has R Leo's rows too. The button does give the full count.
- **The list of lines to mend stops at 50 reasons, and doesn't say so.** With notes of 60 uncharted variables, the tab says "60 to mend", and the list has 50.
- **Zoom outlasts Open.** Zoom in on R Leo, and open a notebook of its notes from other years. The curve is blank until you press Show all.

### Tried, and found sound

- About 4,400 random edits, clicks, keys and changes of width, with broken Unicode among the edits. Nothing crashed, and at every fifth step the editor's text was the one that was stored.
- Going Back to the page, and waking a frozen tab, after another tab had changed the notebook. With storage blocked, the page says that it can't save.
- Old clocks in Stockholm, Oslo, Copenhagen, Amsterdam and Reykjavik, against the system's own. Numbers past 2^53 in dates, steps and magnitudes.
- Sorting and searching with limits and negative magnitudes, the choice of edition as variables and charts change, deleting a chosen point's comparison star, dragging off the curve, a phone's width, and opening a file twice or with a byte-order mark.
- 20,000 lines that are all listed, all flagged or pasted under Charts. None took over three seconds to load.
