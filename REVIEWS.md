# Reviews
Bugs 1, 2, 3, 5 and 6 have been fixed since, within the limits that README.md gives under "Doubtful
readings". Bugs 4 and 7 are open.

## 2027-01-09, of 3780364
**Tried,** with the built program: about 30 styles of name whose true ads were known; 20,000 random
folders with odd text, dates and huge numbers, for panics, for `--scheme` changing a table, and for
`--moves` disagreeing with it; wrong options and plans; links, pipes and lost output; a folder that
changes meanwhile; `--check` on subfolders with every byte in their names, and on deep trees; two
move.py runs at once; a million hashed names; and a billion arrivals. There was no panic or lost
file. An unreadable subfolder wasn't tried, since the review ran as root.

### Bugs
Run each input in bash in an empty photos/. Then, from its parent, run
`foldersplit photos --plan > plan.txt` and `foldersplit photos --moves plan.txt`.

In 1 to 3, the right answer is one folder for each ad (SPEC.md, and rule 3 in NOTES.md), or else a
warning and no plan. Instead the report says "Every name fits a pattern", recommends `last digit`
with no warning, and prints a plan, with exit code 0. None is among README.md's cases of a wrong
guess that gets no warning: the ads' numbers are over 10,000, follow no hash and look like no date.

**1. A picture's place in its ad is read as the ad's number.** Here three titles in ten end in a
number, as `iphone-13` does, and the first picture has no suffix.

    a=41000
    for t in {a..z}{a..z}; do
      ((++a % 10 < 3)) && t+=-13
      touch ${t}_${a}.jpg ${t}_${a}_{1,2,3}.jpg
    done

The plan splits 452 of the 676 ads, all with no number in their titles. `zz_41676.jpg` goes
in 6/, `zz_41676_1.jpg` in 1/, `zz_41676_2.jpg` in 2/ and `zz_41676_3.jpg` in 3/.

It also happens to a rare title without a number, among titles that all have one. This sends
`sofa_41677_1.jpg` to 1/ and `sofa_41677_2.jpg` to 2/:

    a=41000
    for t in {a..z}{a..z}; do ((++a)); touch $t-320_${a}_{1,2,3}.jpg; done
    touch sofa_41677_{1,2}.jpg

**2. A number in the title is read as the ad's, for the first picture.** Use the first input above,
with `< 1` in place of `< 3`. All 67 ads with a number in their title are split: `aj-13_41010.jpg`
goes in 3/, and `aj-13_41010_1.jpg` in 0/. README.md says that a whole match is never doubted, but
the program learned this pattern itself, and NOTES.md says that a guess so far below the site's
ad numbers is passed over. With 6,000 ads, and a number ending 2% of the titles, 105 were split.

**3. Two kinds of name that differ only in their numbers are read as one.**

    touch {41000..41199}_{1..3}.jpg 20250101_{41000..41199}.jpg

The plan splits 180 of the 200 ads: `41007_1.jpg` goes in 7/, and `20250101_41007.jpg` in 1/. The
report also says that new ads' numbers "rise by 1 from 20250101". Likewise, with
`touch {41000..41199}_0.jpg {1..3}_{41000..41199}.jpg`, `41007_0.jpg` goes in 0/ and
`1_41007.jpg` in 7/.

**4. Whether a scheme is tried doesn't follow the count of names (minor).** README.md and NOTES.md
make it depend on having as many names as folders. With `--scheme 'last 5 digits'`, which has
100,000 folders, the 100,500 names `ad{300000..400499}_1.jpg` get "last 5 digits wasn't tried" and
exit code 1. The 99,900 names `ad{500000..599899}_1.jpg` get it recommended. It should be the other
way round.

### Known gaps, for the owner to decide
README.md or NOTES.md allows each of these. Each was seen, and could hurt.
- **A named scheme can be refused,** which is NOTES.md's open question. One old ad whose only
  picture has a later month's date rules out `date, by month`, though no ad is split.
- **A date plan can split an ad later.** `20250201_41099_2.jpg`, added to a January ad, goes in
  2025/02/, and `--check` takes that for its place.
- **Leading zeros don't count.** Under `first 2 digits`, `ad0044000_1.jpg` goes in 44/. A rewrite
  rule that cuts the digits out of the name would look in 00/. README.md doesn't say so.
- **Ad numbers that begin with a date lose to a size.** With
  `202501{10..29}000{1..9}_{150,800,1600}.jpg` and `--limit 200`, the plan splits every ad. The only
  warning is about "the later figures".
- **A partial match can misread a name.** Among `{4100..4299}_{1..3}.jpg`, `800x600_4107_1.jpg` is
  silently read as ad 800. `250515_4107_1.jpg` is read as ad 250515, with a warning only about the
  projection.
- **Misfits leave their ads, and don't stop a plan.** That's `4107_IMG_20250101.jpg` in the same
  folder, and `4105999b1.jpg` beside `4105999_1.jpg`. Giving one `--pattern`, as a rival's warning
  asks, drops the other learned patterns, so every `thumb_41007.jpg` can go in other/. The report
  does count the misfits.
- **Strays in over 5% of the names take over the projection,** with no warning. With
  `ad{41000..41199}0_{1..3}.jpg` and `{1736400001..1736410000..37}.jpg`,
  `--limit 100 --scheme 'last digit'` is accepted, though every real new ad goes in the overfull 0/.
  Without the strays, it's refused.
- **A plan that's cut short at a line's end is accepted.** The lost patterns' names go in other/.
- **Subfolders that were there before aren't surveyed.** move.py adds pictures to an existing 3/,
  and `--check` counts all that's in thumbs/ as out of place, so it can't exit with 0.
- **move.py breaks a relative link** to a file outside the folder, and doesn't report it.

### Not counted as bugs
- `--check` took 55 s on a tree 3,000 levels deep, and a billion arrivals took 135 s with dates.
- A plan is read whole, so `--moves /dev/zero` takes memory until it's killed.
- The table of patterns does replace control characters, though an earlier closing note doubted it.

### What's called proved
In a scratch copy, `stet prove` still passed with five slips at once: a plan gave the wrong folder,
`--plan` exited with 1 after printing one, `--check` exited with 0 with names out of place, it said
"Every name is in place" when one wasn't, and `--moves` printed names unescaped. `stet test` failed
on that copy. README.md now calls those jobs only tested.

## 2027-01-09, second review, of 3df6fb0
The code is as it was for the review above, so its bugs and gaps stand, and aren't repeated.

**Tried,** with the built program: projections, by putting the site's real next names through the
plan; 25 more styles of name whose true ads were known, with camera names, URL-encoded titles,
random tokens and up to 120 numbers; unreadable folders and subfolders, and too few open files;
closed and non-blocking streams, and signals; a plan from a pipe; arguments and subfolders that
aren't UTF-8; and move.py with an absolute link. There was no panic or lost file, and each failure
to read or write gave the right exit code. URL-encoded titles split 5 of 6,000 ads, in a way that
looks like bug 1 above.

### Bugs
Run each input in bash in an empty photos/, and then run foldersplit from its parent. Each gives a
plan with no warning, and exit code 0.

**5. A few strays hide the ads' step, and every new picture goes in one overfull folder.** The ads
rise by 10, and 1.8% of the names are avatars, whose numbers lie among the ads'.

    touch ad{4100..4499}0_{1..8}.jpg avatar_{41003..44999..70}.jpg

    foldersplit photos --arrivals 65000 --plan > plan.txt
    printf '%s\n' ad{4500..12624}0_{1..8}.jpg | foldersplit - --moves plan.txt | cut -f1 | uniq -c

The right answer is "rise by 10", and another scheme. NOTES.md says that numbers off the usual step
are strays if they're in under 5% of the names, and SPEC.md and rule 4 forbid this recommendation.
Instead the report says "rise by 1 from 44993", and recommends `last digit`, whose fullest folder
will have "9,701 files". All 65,000 of the next pictures go in 0/. Without the avatars, that scheme
is "all new in one overfull folder", and `remainder by 31` is recommended.

It also happens in a large folder, with under 1% strays:

    printf '%s\n' ad{10000..59999}0_{1..8}.jpg avatar_{550003..599999..13}.jpg | xargs touch

The report says "rise by 5". `--scheme 'last digit'` is accepted, though it's refused without the
avatars. `--limit 80000` gets `remainder by 16`, with "75,485 files" later, where the next 403,840
pictures bring it to 100,721.

**6. Numbers that start again each day get no warning if the site is growing.** Here it grows from
100 ads a day to 280.

    for d in {10..28}; do for n in $(seq $((d*10))); do touch 202502${d}_${n}_{1..3}.jpg; done; done

    foldersplit photos --limit 500 --arrivals 200000 --plan > plan.txt

The right answer has "Warning: the ads' numbers don't rise with their dates". NOTES.md promises it
for just this case, and a steady `202502{10..28}_{1..200}_{1..3}.jpg` gets it. Instead the report
says "rise by 1 from 280", and recommends `remainder by 499`, with "444 files" later. At 280 ads a
day, those arrivals bring the fullest folders to 771. There's no warning either for two years of
numbers that start again each year:

    for y in 2025 2026; do
      n=0; for m in {01..12}; do for i in {1..50}; do touch $y${m}15_$((++n))_1.jpg; done; done
    done

**7. An ad with a style of name to itself is split by its camera's numbers.**

    touch {41000..41199}_{1..3}.jpg 41200_DSC{12341..12346}.jpg

    foldersplit photos --plan > plan.txt && foldersplit photos --moves plan.txt | grep DSC

The right answer is one folder for ad 41200 (SPEC.md, and rule 3), or else a warning and no plan.
It's none of README.md's cases of a wrong guess that gets no warning. Instead the program learns
`{n}_DSC{ad}.jpg`, and sends the six pictures to 1/, 2/, 3/, 4/, 5/ and 6/. This is unlikely in a
giant folder: among 6,000 other names the six stay together, and with a second such ad there's a
warning.

### More known gaps, for the owner to decide
README.md or NOTES.md allows each of these. Each was seen, with no warning, and could hurt.
- **Two databases that take turns are projected as one.** With `ad{4100..4299}{1,2}_{1..3}.jpg` and
  `--arrivals 50000`, `last digit` is recommended, with 5,598 files later. Half of the real new
  pictures go in 1/, and half in 2/.
- **A new series with lower numbers is ignored.** With `A{50000..50999}_1.jpg B{100..399}0_1.jpg`
  and `--arrivals 50000`, `last digit` is recommended, and every new B goes in 0/.
- **A plan knows only the text that it has seen.** With 100 ads each of `Jan_41001_1.jpg`, `Feb_…`
  and `Mar_…`, it has three exact patterns, so all of April's pictures go in other/.
- **One old picture slows the pace.** With 300 pictures on each of 2025-03-01 to 07, and
  `--limit 3000 --arrivals 6000`, `--scheme 'date, by month'` is refused, since all would go in
  March. Add `20240101_100_1.jpg`, and the pace is "2,100 pictures in 28 days", so it's accepted.
- **A date scheme puts older, undated ads in other/,** while the report says "Every name fits a
  pattern", and leaves out its line about other/. That was 300 of 1,140 names.
- **Ads under 10,000 lose to a width that comes first.** With 200 ads, named like
  `577x600_4107.jpg` and `2149x600_4107.jpg`, the plan sends those two to 7/ and 9/.
- **move.py breaks an absolute link too,** if it leads to another picture in the folder. It exits
  with 0, and `--check` says "Every name is in place". README.md warns only of relative links.

### Not counted as bugs
- Eight ads that rise by 10 are projected to rise by 1, but that's too few to show a step.
- An unreadable lost+found/ makes `--check` exit with 2 and print no result, as README.md says.
