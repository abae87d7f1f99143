# Reviews

## 2027-01-09, of 3780364
**Tried,** with the built program: about 30 styles of name whose true ads were known; 20,000 random
folders with odd text, dates and huge numbers, for panics, for `--scheme` changing a table, and for
`--moves` disagreeing with it; wrong options and plans; links, pipes and lost output; a folder that
changes meanwhile; `--check` on subfolders with every byte in their names, and on deep trees; two
move.py runs at once; a million hashed names; and a billion arrivals. There was no panic or lost
file. An unreadable subfolder wasn't tried, since the review ran as root.

### Bugs
Run each input in bash in an empty photos/. Then, from its parent, run
`foldersplit photos --plan > plan.txt` and `foldersplit photos --moves plan.txt`.

In 1 to 3, the right answer is one folder for each ad (SPEC.md, and rule 3 in NOTES.md), or else a
warning and no plan. Instead the report says "Every name fits a pattern", recommends `last digit`
with no warning, and prints a plan, with exit code 0. None is among README.md's cases of a wrong
guess that gets no warning: the ads' numbers are over 10,000, follow no hash and look like no date.

**1. A picture's place in its ad is read as the ad's number.** Here three titles in ten end in a
number, as `iphone-13` does, and the first picture has no suffix.

    a=41000
    for t in {a..z}{a..z}; do
      ((++a % 10 < 3)) && t+=-13
      touch ${t}_${a}.jpg ${t}_${a}_{1,2,3}.jpg
    done

The plan splits 452 of the 676 ads, all with no number in their titles. `zz_41676.jpg` goes
in 6/, `zz_41676_1.jpg` in 1/, `zz_41676_2.jpg` in 2/ and `zz_41676_3.jpg` in 3/.

It also happens to a rare title without a number, among titles that all have one. This sends
`sofa_41677_1.jpg` to 1/ and `sofa_41677_2.jpg` to 2/:

    a=41000
    for t in {a..z}{a..z}; do ((++a)); touch $t-320_${a}_{1,2,3}.jpg; done
    touch sofa_41677_{1,2}.jpg

**2. A number in the title is read as the ad's, for the first picture.** Use the first input above,
with `< 1` in place of `< 3`. All 67 ads with a number in their title are split: `aj-13_41010.jpg`
goes in 3/, and `aj-13_41010_1.jpg` in 0/. README.md says that a whole match is never doubted, but
the program learned this pattern itself, and NOTES.md says that a guess so far below the site's
ad numbers is passed over. With 6,000 ads, and a number ending 2% of the titles, 105 were split.

**3. Two kinds of name that differ only in their numbers are read as one.**

    touch {41000..41199}_{1..3}.jpg 20250101_{41000..41199}.jpg

The plan splits 180 of the 200 ads: `41007_1.jpg` goes in 7/, and `20250101_41007.jpg` in 1/. The
report also says that new ads' numbers "rise by 1 from 20250101". Likewise, with
`touch {41000..41199}_0.jpg {1..3}_{41000..41199}.jpg`, `41007_0.jpg` goes in 0/ and
`1_41007.jpg` in 7/.

**4. Whether a scheme is tried doesn't follow the count of names (minor).** README.md and NOTES.md
make it depend on having as many names as folders. With `--scheme 'last 5 digits'`, which has
100,000 folders, the 100,500 names `ad{300000..400499}_1.jpg` get "last 5 digits wasn't tried" and
exit code 1. The 99,900 names `ad{500000..599899}_1.jpg` get it recommended. It should be the other
way round.

### Known gaps, for the owner to decide
README.md or NOTES.md allows each of these. Each was seen, and could hurt.
- **A named scheme can be refused,** which is NOTES.md's open question. One old ad whose only
  picture has a later month's date rules out `date, by month`, though no ad is split.
- **A date plan can split an ad later.** `20250201_41099_2.jpg`, added to a January ad, goes in
  2025/02/, and `--check` takes that for its place.
- **Leading zeros don't count.** Under `first 2 digits`, `ad0044000_1.jpg` goes in 44/. A rewrite
  rule that cuts the digits out of the name would look in 00/. README.md doesn't say so.
- **Ad numbers that begin with a date lose to a size.** With
  `202501{10..29}000{1..9}_{150,800,1600}.jpg` and `--limit 200`, the plan splits every ad. The only
  warning is about "the later figures".
- **A partial match can misread a name.** Among `{4100..4299}_{1..3}.jpg`, `800x600_4107_1.jpg` is
  silently read as ad 800. `250515_4107_1.jpg` is read as ad 250515, with a warning only about the
  projection.
- **Misfits leave their ads, and don't stop a plan.** That's `4107_IMG_20250101.jpg` in the same
  folder, and `4105999b1.jpg` beside `4105999_1.jpg`. Giving one `--pattern`, as a rival's warning
  asks, drops the other learned patterns, so every `thumb_41007.jpg` can go in other/. The report
  does count the misfits.
- **Strays in over 5% of the names take over the projection,** with no warning. With
  `ad{41000..41199}0_{1..3}.jpg` and `{1736400001..1736410000..37}.jpg`,
  `--limit 100 --scheme 'last digit'` is accepted, though every real new ad goes in the overfull 0/.
  Without the strays, it's refused.
- **A plan that's cut short at a line's end is accepted.** The lost patterns' names go in other/.
- **Subfolders that were there before aren't surveyed.** move.py adds pictures to an existing 3/,
  and `--check` counts all that's in thumbs/ as out of place, so it can't exit with 0.
- **move.py breaks a relative link** to a file outside the folder, and doesn't report it.

### Not counted as bugs
- `--check` took 55 s on a tree 3,000 levels deep, and a billion arrivals took 135 s with dates.
- A plan is read whole, so `--moves /dev/zero` takes memory until it's killed.
- The table of patterns does replace control characters, though an earlier closing note doubted it.

### What's called proved
In a scratch copy, `stet prove` still passed with five slips at once: a plan gave the wrong folder,
`--plan` exited with 1 after printing one, `--check` exited with 0 with names out of place, it said
"Every name is in place" when one wasn't, and `--moves` printed names unescaped. `stet test` failed
on that copy. README.md now calls those jobs only tested.
