# Reviews

## 2027-01-09, of a392393

I drove the built page in Chromium. Unless an example says otherwise, the charts are `chart R Leo`, `A 6.0`, `B 7.0`, `C 8.0`, `chart Mira`, `A 3.0`, `B 4.0`. Lines 1 to 4 of the notes are `observer ABC`, `clock UT`, `dates evening` and `star R Leo`, and the example gives the lines from 5 on.

### Bugs, worst first

**1. A note on a `star` or `observer` line is dropped, and nothing says so.**

    2024-03-09 21:00 =A
    star Mira 22:00 A1V1B, B-5
    star R Leo
    23:00 =B

- Right: line 6 is listed, or Mira has a row of 3.50. The ticket says "No estimate is dropped unnoticed. Each is in the table, unless its line is listed or set aside."
- Seen: R Leo has 6.00 and 7.00, and Mira has no row. Nothing is listed or flagged, and the page says "Dated 2 notes" and "Nothing looks out of place".
- The same happens when `2024-03-09 22:00 A1V1B` is pasted onto the end of a last line `star Mira`, and with `observer DEF 2024-03-09 22:00 A1V1B` above another `observer` line. A log that has every note in this form, as in `star R Leo 21:00 A2V3B`, gives no rows and lists nothing.

**2. A note that runs into a heading with no space after its colon doesn't end the log.** This is minor, since it takes two slips and the line itself is listed.

    2024-03-09 21:00 =Astar:Mira
    22:00 =B

- Right: lines 5 and 6 are both listed, and there's no row. README.md says that a line with "a heading's word further on, as when one paste runs on from another" ends the log. It does so for `21:00 =Astar Mira` and for `2024-03-09 star:Mira`.
- Seen: only line 5 is listed, and Mira's note is submitted as R Leo, 7.00. Likewise, the notes below `21:00 =Aobserver:DEF` are submitted as ABC's, and those below `22:00 =B edition:2011` stay on the edition above.

### For the owner to decide

I saw each of these. README.md names most of them, and you've accepted some before, but each can put a wrong row in a submission or lose a right one.

- **A note that's pasted onto the end of a remark is lost.** `21:00 =A # haze21:30 =B` gives one row, and nothing is listed. So do notes below a remark whose line breaks are U+2028 or a vertical tab, which word processors use as soft breaks.
- **A heading that's lost in a remark moves the notes below it,** with nothing listed. Below `21:00 =A # hazestar Mira`, `22:00 A1V1B` is R Leo at 6.50, and not Mira at 3.50. A lost `observer` line with no `clock` after it credits the wrong observer, and a lost `edition` line keeps the old edition. In the charts, `A 6.0 # oldchart Mira` and then `C 3.8` gives R Leo a C of 3.8.
- **A limit that contradicts its own line isn't flagged.** `2024-03-09 21:00 =A, <C` submits both 6.00 and <8.00, for one observer at one moment.
- **A missing date is flagged only on the first row after it.** In a calendar log, `23:50 =A`, `00:05 =A`, `01:00 =B` puts the last two a day early, and flags only 00:05. With `star Mira` before 00:05, nothing is flagged.
- **Some listed lines leave wrong rows below them.** Nights below `2024-03-10 Mira` stay with R Leo, and those below `2024-03-10 editon 2011` stay on the old edition. After a refused `clock UT+9` whose `observer` line was lost, its writer's next log is still read in UT.
- **`editon 026.04` in a chart is a star,** so the stars below it join the edition above, and nothing is listed unless a label repeats.
- **`clock Etc/GMT+5` is ten hours from `clock GMT+5`.** 23:00 is 04:00 UT with the first, and 18:00 UT with the second. That's the time zone database's convention, but README.md names the two together, and nothing warns of it.
- **An evening log's 07:30 is the next morning,** and isn't flagged.
- **A crash loses the latest work.** A note that was entered two seconds before Chromium was killed was gone when it restarted.

### Tried, and found sound

- The proved rules, against a separate model: 250 generated notebooks and 14,738 rows, in both downloads and after accepting revisions. They had editions, links, several estimates to a line, limits, flawed and set-aside lines, negative magnitudes, changes of the clocks, and windows of 0, 15 and 720 minutes.
- The years 1583 and 9998, clocks before 1970, labels made of digits, decimal commas, formulas in remarks, and the same notes pasted twice.
- Typing good and bad values in the fields, revising through a link, Set aside and Put back, Undo, New, Save, Open with bad files, two tabs, full storage and a damaged notebook.
- 20,000 notes, 400 revised charts, and one line of 6,000 estimates. No step took over two seconds.
