# Reviews

## 2027-01-08, of fcf13d5

### Bugs
**1. A list that's piped in as `/dev/stdin` is replaced by the chart, and lost.**

    printf 'name,size,unpack_ms,needed_ms\nb,100MB,0,5000\na,1MB,0,0\n' > tmp/list.csv
    cat tmp/list.csv | tmp/main /dev/stdin -d 100MB/s -b 1GB -o tmp/list.csv

- Right answer: exit with 2 and leave the list alone, as it does with `-` in place of `/dev/stdin`.
  Rule 9 of NOTES.md protects a list that "reaches standard input unchanged", and README.md gives a
  changed list as the one limit.
- What it did: it printed the summary and exited with 0, with no warning. tmp/list.csv held the SVG.
- The same happens with `/dev/fd/0`, and with `<(cat tmp/list.csv)` as the list. With `/dev/stdin`
  and `--reorder tmp/list.csv`, the rows are saved over the list, and the order as given is lost.

### For the owner to decide
These follow README.md or NOTES.md, or could fairly be wanted, but each could hurt a user.
1. **The chart can hide a buffer that costs nearly half of the load.** Take 3,000 rows of 1MB, with
   8 ms of unpacking, all needed at 0, at `-d 100MB/s`. The head start is 54,000 ms with `-b 1MB`,
   and 30,008 ms with `-b 2MB`. Both bottleneck strips are solid blue, since each column of pixels
   takes the color that has most of it. Nothing else gives the buffer's 24 seconds, so a team would
   blame the drive. Should the buffer's share be shown?
2. **`--top` doesn't cut the assets that are too large.** That list with `-b 500kB --top 5` prints
   3,000 lines, though the ticket says that no list names more than N. This is NOTES.md's open
   question, since rule 4 says that every one is named.
3. **A list that's changed on its way in can be lost.** With bug 1's list,
   `grep -v '^b' tmp/list.csv | tmp/main - -d 100MB/s -b 1GB -o tmp/list.csv` replaces it with the
   SVG. An earlier ticket accepted this.
4. **`-d 6gb/s` is read as bytes,** so one asset of 100MB gets 17 ms, where six gigabits need
   134 ms. The same ticket accepted this.
5. **A misspelled `after` column drops every dependency without a word,** as other columns are
   ignored. With the heading `aftr` and the rows `b,100MB,0,5000,` and `a,1MB,0,0,b`, `--reorder`
   saves a before b. Should the summary say when it found no dependencies?
6. **The listed stalls can add up to far more than their total,** where NOTES.md says "a little
   more". Take 3,000 rows of 101kB, with no unpacking, needed at 0, 1, 2 ms and so on, at
   `-d 100MB/s`. The head start is 31 ms, but each stall is rounded up, and they add up to 3,001 ms.
7. **A fraction of a byte isn't always dropped,** as NOTES.md suggests. `1.5365kB` is read as 1,536
   bytes, but `1536.5` and `0.0001kB` are refused, and `-d 83333333.33` is told that it "must be a
   speed above zero". Should they be accepted, or the note narrowed?

### What was tried
Nothing else went wrong in any of this:
- 3,000 random lists with many ties, zeros, repeated names, dependencies and awkward cells, against
  a new model in exact fractions. It compared the head starts, the stalls, the late assets, the rows
  and counts of `--top`, the floor, the order by need and every cell of the saved list.
- 3,000 runs with numbers at their limits and hostile names. None panicked, and every SVG parsed.
- Odd units, values of `--top`, headings, blank lines, line ends, a byte-order mark, a header twice,
  a list cut short, and the program piped into itself.
- Outputs that reach the list or each other by symbolic links, hard links, dangling links and `..`,
  and a standard output that's full or closed.
- Half a million assets with `--reorder`, `--top 400000` or `-n 500000`, and a name of 5 MB. Each
  took under 5 seconds.
- Charts of 16 and 3,000 assets, in a browser. On the larger, `--top` changed neither the chart nor
  the saved list, and the saved list then got the head starts that had been reported.

### What's called proved
With these three slips made in a scratch copy, `stet prove` still proved all 105 claims. The
committed code has none of them, but README.md has to call these parts tested:
- `Proposal.new` takes the order as given for the order by need, on lists of over 1,000 rows.
- `jobs_for` gives the floor each asset's own need in place of its deadline, which can lower it.
- `Outcome.late_assets` gives each stall's start as its length, which `--top` then ranks by.

## 2027-01-08, a second review, of 7a82688

### Bugs
No new bug was found. Bug 1 above is still there.

### For the owner to decide
These go on from the seven above. In them, list.csv is bug 1's list.

8. **The play strip can show a freeze that's 100 times too long.** With point 6's list, play stalls
   for 31 ms in all, as the heading says. But each stall gets a whole column, so the strip is solid
   red for 3 seconds. Should a column show how much of it is stalled?
9. **A short shortfall is all but invisible on the plot,** though NOTES.md says that the smallest is
   "large enough to see". Take `world,500MB,0,9000` and `hero,1MB,0,5000`, at `-d 100MB/s -b 1GB`.
   The shading is 1 by 4 pixels below the time axis, where it looks like a tick. The label and the
   play strip do show it. The "with head start" strip has no loading screen at all for its 10 ms.
10. **The chart says "which no order can beat" of a floor that another order beats.** Take
    `c,50MB,0,9000,`, `b,100MB,0,5000,` and `a,1MB,0,0,b`, at `-d 100MB/s -b 1GB` with `--reorder`.
    The floor is 1,010 ms, and the order a, b, c gets 10 ms. README.md adds "that keeps the
    dependencies", but the chart's reader can't tell that one dependency costs nearly all of it.
11. **A second `-b` replaces the first without a word,** where a second `-d` adds a panel. With
    `examples/harbor.csv -d 80MB/s -b 192MB -d 150MB/s -b 1GB`, meant as two consoles, the first gets
    3,460 ms, and needs 5,230 ms. The heading does give the 1 GB. Should this be refused?
12. **A chart that's printed can spoil the list.** `tmp/main list.csv -d 100MB/s -b 1GB >> list.csv`
    exits with 0, and the list can't be read until the SVG is cut off it. With `-o /dev/stdout` as
    well, it's refused.
13. **A name with `;` isn't always refused in `after`,** where README.md says that it can't be used.
    If there are rows named `x`, `y` and `x;y`, then `x;y` means the first two, and the row that asks
    for it can be saved ahead of the third.
14. **A size with too many digits is told that it "must be a size".** An example is
    `1.17737483978271484375MiB`. Times may have any number of places, and no page gives this limit.

### What was tried
The first review checked the printed figures, so this one looked mostly at the chart, and at what
goes on around a run. Nothing else went wrong in any of this:
- 2,000 random charts at many scales, 1,209 of them with two rows, read back against a new exact
  model: the axes' labels, all three staircases, the columns that are shaded or stalled, the
  headings' times, and no amber where the buffer costs nothing. Reordering each saved list again
  changed nothing.
- 400 of those in a browser, with every text measured. None overlapped another or left the page.
  Charts with Hebrew, Arabic, markup and long paths in their names were looked at too.
- Readers that wait for up to 70 seconds, on the summary, on the saved list and on half a million
  assets that are too large, and a list that pauses as long on its way in. No line was lost.
- 150 runs sent a signal at a random moment, four runs at once on the same outputs, a list replaced
  during its run, and a limit on file size. Each file was whole, either old or new.
- Outputs named with `/./`, a last `/` or bytes that aren't UTF-8, or sent to pipes and descriptors.
- 20,000 sizes with fractions, against exact arithmetic, bits hidden by spaces or line ends, times
  of a million digits, and headings that are blank or differ only in case.
- 200,000 columns, 150,000 names in one `after`, 4.5 million dependencies, and names of 100,000
  joined emoji or more accents. Each took under a second. Half a million assets on 20 drives, with
  `--reorder`, took 26 seconds and 1.4 GB.
