# Notes

## Open questions
None.

## Rules that must always hold
1. Every scheme gives each name exactly one destination.
2. Each scheme's bucket counts add up to the names examined, even while files come and go.
3. The recommended scheme never separates an advertisement's pictures.
4. A scheme that sends all new arrivals into one overfull bucket is never recommended.
5. Memory use doesn't grow with the number of files, whether it surveys, lists moves or checks.
6. The program itself never changes my folder.
7. An ad's number is never read from inside or after a hash, unless my own pattern matches the whole
   name. Nor does a plan's learned pattern read a short number or a date as the ad's while the name
   has another long number that isn't a date. README.md defines these words.
8. A few strays among my ads don't hide their step, and if the projection starts below an ad number
   that was counted, the report says so.
9. No scheme is recommended when most names fit no pattern.
10. An unedited plan sends each name to the folder that its survey counted it in, whatever else the
    folder holds by then.
11. No plan is made without a recommendation, or while a pattern has a rival.
12. Naming a scheme doesn't override rules 3, 4 and 9, and changes no pattern, figure or verdict in
    the tables, and no warning.

## Other rules
These are the ones that neither SPEC.md nor README.md gives.

### Reading the folder
- A survey reads the folder twice, and every count comes from the second reading. A name that comes
  or goes during it may or may not be counted. If it finds no names, the report has no warnings. If
  a reading fails, there's no report.
- Every entry but a subfolder is a name, including a hidden file and a link, even to a folder. On a
  file system that doesn't list entries' kinds, the survey counts subfolders as names too, but
  `--moves` and `--check` look each entry up.

### Learning patterns
- A pattern is learned if at least three names, and about one in 1,000, follow it. Names that differ
  only in their numbers make exact patterns, of which the commonest 32 are learned. The other names
  may make loose patterns, with a `*`.
- Each pattern's guess is checked against the site's middle ad number, which comes from the kind of
  name with the most ads. A guess that's under both 10,000 and a quarter of it is passed over for
  the first number that's within four times of it, and isn't a date, a time or past a hash. So
  `bmw-320-41007_1.jpg` goes with `thumb_41007.jpg`. The guess stands if most of the pattern's names
  have no such number, or if its numbers lead up to that kind's, as a site's first ads' would.
- A pattern isn't learned if it would take a category for the ad's number. That's when, in 99% of
  its names, the commonest pattern reads a later number as the ad's, and has names of its own with
  the same earlier number. So `c104_41007_plan.png` goes with `c104_41007_1.jpg`.
- Of the rules that refuse a name, learning heeds only the one for hashes, so a pattern that reads
  no name can be shown and planned. A name whose guess falls inside or after a hash counts toward no
  pattern, and an earlier number in it isn't tried. Many such names, as with UUIDs, can keep a loose
  pattern that they look like from being learned.

### Which names fit
- A name fits a pattern if it matches as far as the ad's number, whatever follows, unless that needs
  over 63 bits or one of README.md's rules refuses it. A misfit has no ad, so rule 3 doesn't keep it
  with any other name. The report shows the five misfits that sort first, and says that no ad's
  number was found only if no name fits.
- Numbers are decimal, and go by their value, so `007` and `7` are the same ad in every pattern, and
  don't make a rival vary. A number of over 63 bits is long.
- Dates are those written in the names, since the site couldn't work out a file's time from its
  name.
- What varies is shown for the names that fit all of a pattern, and ignores exceptions of up to 1%.

### Projecting
- New ads take every number after the newest, in the site's usual step, or in a multiple of it that
  the newest 25 ads all keep to. They have today's average number of pictures, and come at the pace
  of the last 28 days. All of a new ad's pictures have one date. No file is projected to be deleted,
  and no new name to be a misfit.
- The last day is the latest among the newest 25 ads, leaving out a few that are over a week ahead
  of the rest. If half of those ads have no date, new ones are projected to have none.
- Numbers far above the rest are strays, and not the newest, if they're in under 5% of the names
  that fit a pattern. With no projection, there's no warning about strays.
- Warnings end the report, with or without a recommendation.

### Choosing a scheme
- The limit applies to other/ too, and counts files but not subfolders.
- A scheme by digits or remainder pads a short number with zeros in front. With over 1,000 folders
  it has two levels, as in 45/67/.
- A date scheme needs folders only from the first date to the last, and takes one outside 1970 to
  2069 for none. It "may split an ad" unless each folder's ad numbers are all above the earlier
  folders'.
- A scheme is lopsided if its fullest folder will have over 1.5 times the average. Of those that
  fit, the best isn't lopsided, then spreads new pictures over several folders, then has the fewest
  folders, then isn't a prefix, and then has the smallest fullest folder.
- `--scheme` takes an exact title, in case and spacing, and if it's repeated, only the last is
  checked. That scheme may overfill other/ too. A refusal gives the first of README.md's reasons
  that applies.

### Plans, moves and checks
- With `--plan`, a lost report means no plan, and exit code 3. The line about a pattern in doubt is
  added whenever one has a rival, even with no recommendation.
- A plan has no blank lines or comments. It's malformed if it has a byte that should have been
  escaped, or an escape with capitals. Any other byte of a pattern's text may be escaped, but a
  digit is refused either way. A plan that can't be read is reported at line 1.
- `--moves` or `--check` can't be given twice, or with an option that's set to its default.
- If the folder can't be read to its end, `--moves` exits with 2, after the lines so far.
- On standard input, only a newline ends a name, so a carriage return is part of it. Empty lines
  count toward a line's number. Each answer is written before more input is awaited.
- `--check` prints no result unless it has read the whole tree. A subfolder that's replaced by a
  file or a link meanwhile has vanished. A name that's moved meanwhile may be counted twice, or not
  at all.
