# Notes

## Open questions
None.

## Rules that must always hold
1. Every scheme gives each name exactly one destination.
2. Each scheme's bucket counts add up to the names examined, even while files come and go.
3. The recommended scheme never separates an advertisement's pictures.
4. A scheme that sends all new arrivals into one overfull bucket is never recommended.
5. Memory use doesn't grow with the number of files, whether it surveys, lists moves or checks.
6. The program itself never changes my folder.
7. Unless my own pattern matches the whole name, an ad's number is never read from inside or after a
   hash. README.md says what a hash is.
8. If the projection starts below an ad number that was counted, the report says so.
9. No scheme is recommended when most names fit no pattern.
10. An unedited plan sends each name to the folder that its survey counted it in, whatever else the
    folder holds by then.
11. No plan is made without a recommendation, or while a pattern has a rival.
12. Naming a scheme changes no pattern, figure or verdict in the tables, and no warning.
13. No plan's learned pattern reads a short number or a date as the ad's while the name has another
    long number that isn't a date.
14. A few strays among my ads don't hide their step.

## Other rules
- The advertisement is one decimal serial number in the name, which the survey guesses and shows, and
  which `--pattern` overrides. Names with no such number fit no pattern.
- A folder is overfull if it has more files than `--limit`, which is 10,000 by default.
- The projection looks ahead until `--arrivals` more pictures have come, which by default is as many
  as there are now.
- The projection assumes that the ads' numbers rise. If the names' dates show otherwise, as when
  numbers start again each day or year, the report warns of it, by README.md's rule. It doesn't if
  they rise, and one picture in twenty is added later to an old ad.
- If the second reading finds no names, the report has no warnings.
- Dates are those written in the names. A file's time can't be worked out from its name, so the site
  couldn't find a picture by it.
- Subfolders are skipped. Every other entry is a name, including hidden files and links. On a file
  system that doesn't list entries' kinds, the survey counts subfolders as names too. `--moves` and
  `--check` look each entry up there, so they never take a subfolder for a name.
- A survey reads the folder twice, and every count comes from the second reading. A name that comes
  or goes during it may or may not be counted. If a reading fails, there's no report.
- A pattern is learned if at least three names, and about one in 1,000, follow it. At most 32
  exact patterns are learned, the commonest first. Those are for names that differ only in their
  numbers, and the other names may make loose patterns, with a `*`.
- Each pattern's guess is checked against the site's middle ad number, which comes from the kind of
  name with the most ads. A guess that's under both 10,000 and a quarter of it is passed over for
  the first number that's within four times of it, and isn't a date, a time or past a hash. So
  `bmw-320-41007_1.jpg` goes with `thumb_41007.jpg`. The guess stands if most of the pattern's names
  have no such number, or if its numbers lead up to that kind's, as a site's first ads' would.
- A pattern isn't learned if it would take a category for the ad's number. That's when, in 99% of
  its names, the commonest pattern reads a later number as the ad's, and has names of its own with
  the same earlier number. So `c104_41007_plan.png` goes with `c104_41007_1.jpg`.
- If the guess at an ad's number falls inside or after a hash, that name doesn't count toward any
  pattern, and an earlier number in it isn't tried instead. Many such names, as with UUIDs, can keep
  a loose pattern that they look like from being learned.
- A name fits a pattern if it matches as far as the ad's number, whatever follows, unless rule 7 or
  one of README.md's "Doubtful readings" forbids it. What varies is shown for the names that fit all
  of it, and ignores strays of up to 1%.
- A name that fits no pattern has no ad, so rule 3 doesn't keep it with any other.
- The rules for partial matches, and for short numbers and dates, have no say in which patterns and
  rivals are found. So `c104_207_20260314.png` may be a misfit, but that doesn't make its category
  an ad's number. A learned pattern that reads no name is still shown, and is in the plan.
- The same number is the same ad in every pattern, and leading zeros don't count. A number with too
  few digits for a scheme is padded with zeros in front. A name whose ad number needs over 63 bits
  fits no pattern.
- Leading zeros don't make a rival's numbers differ either, and a number of over 63 bits is long.
- Names that fit no pattern go in other/, as do, under a date scheme, those with no date from 1970
  to 2069. The limit applies to other/ too. The report shows the five misfits that sort first.
- The limit counts files and not subfolders. A scheme by digits or remainder with over 1,000 folders
  has two levels, as in 45/67/. One isn't tried if it has over 100 folders, and more than there are
  names or arrivals.
- Date schemes are tried only if names have dates, and need folders only from the first date to the
  last. One "may split an ad" unless each folder's ad numbers are all above the earlier folders'.
- New ads take every number after the newest, in the site's usual step, or in a multiple of it that
  the newest 25 ads all keep to. They have today's average number of pictures, and come at the pace
  of the last 28 days. No file is projected to be deleted, and no new name to be a misfit.
- The last day is the latest among the newest 25 ads, leaving out a few that are over a week ahead of
  the rest. If half of those ads have no date, new ones are projected to have none.
- Numbers far above the rest are strays, and not the newest, if they're in under 5% of the names.
  So are numbers that are off the usual step, wherever they lie. Misfits don't count among those
  names. With no projection, there's no warning about strays.
- A scheme is lopsided if its fullest folder will have over 1.5 times the average.
- Of the schemes that fit, the best isn't lopsided, then spreads new pictures over several folders,
  then has the fewest folders, then isn't a prefix, and then has the smallest fullest folder.
- A scheme that's named with `--scheme` is recommended in place of the best, even if it's lopsided
  or overfull, or other/ is. If it's refused, no other scheme is recommended.
- `--scheme` doesn't override rules 3, 4 and 9. An edited plan can still have any scheme.
- A named date scheme is refused if it may split an ad, even where its verdict only says that it's
  overfull.
- A refusal gives the first reason that applies: the named scheme wasn't tried, it sends all new
  pictures into one overfull folder, it may split an ad, or most names fit no pattern.
- A title has to be exact, in case and spacing. If `--scheme` is repeated, only the last is checked.
- With `--plan`, the report is output too. If it's lost, there's no plan, and the exit code is 3.
- The line about a pattern in doubt is added whenever one has a rival, even with no recommendation.
- A plan has no blank lines or comments. It's malformed if it has a byte that should have been
  escaped, or an escape with capitals. Any other byte of a pattern's text may be escaped, but a
  digit is refused either way. A plan that can't be read is reported at line 1.
- `--moves` or `--check` can't be given twice, or with an option that's set to its default.
- If the folder can't be read to its end, `--moves` exits with 2, after the lines so far.
- On standard input, only a newline ends a name, so a carriage return is part of it. Empty lines
  count toward a line's number. Each answer is written before more input is awaited.
- For `--check`, a link is a name, even one to a folder. A subfolder that's replaced by a file or a
  link meanwhile has vanished. A name that's moved meanwhile may be counted twice, or not at all.
