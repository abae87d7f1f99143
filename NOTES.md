# Notes

## Open questions
- **Which part of a name is the advertisement?** SPEC.md doesn't say. It's taken to be one decimal
  serial number in the name, which the survey guesses and shows, and which `--pattern` overrides.
  Names with no such number, such as hashes, fit no pattern.
- **How full is overfull?** More files in one folder than `--limit`, which is 10,000 by default.
- **How far ahead should it look?** Until `--arrivals` more pictures have come, which by default is
  as many as there are now.
- **What if the numbers don't rise?** The projection assumes that they do. If the names' dates show
  otherwise, as when numbers start again each day, the report ends with a warning.
- **Which dates?** Those written in the names. A file's time can't be worked out from its name, so
  the site couldn't find a picture by it.

## Rules that must always hold
1. Every scheme gives each name exactly one destination.
2. Each scheme's bucket counts add up to the names examined, even while files come and go.
3. The recommended scheme never separates an advertisement's pictures.
4. A scheme that sends all new arrivals into one overfull bucket is never recommended.
5. Memory use doesn't grow with the number of files.
6. The survey never changes my folder.

## Other rules
- Subfolders are skipped. Every other entry is a name, including hidden files and links. On a file
  system that doesn't list entries' kinds, subfolders count as names too.
- The folder is read twice, and every count comes from the second reading. A name that comes or goes
  during it may or may not be counted. If a reading fails, there's no report.
- A pattern is learned if at least three names, and about one in 1,000, follow it.
- A name fits a pattern if it matches as far as the ad's number, whatever follows. What varies is
  shown for the names that match all of it, and ignores strays of up to 1%.
- The same number is the same ad in every pattern, and leading zeros don't count. A number with too
  few digits for a scheme is padded with zeros in front. A name whose ad number needs over 63 bits
  fits no pattern.
- Names that fit no pattern go in other/, as do, under a date scheme, those with no date from 1970
  to 2069. The limit applies to other/ too. The report shows the five misfits that sort first.
- The limit counts files and not subfolders. A scheme by digits or remainder with over 1,000 folders
  has two levels, as in 45/67/. One isn't tried if it has over 100 folders, and more than there are
  names or arrivals.
- Date schemes are tried only if names have dates, and need folders only from the first date to the
  last. One "may split an ad" unless each folder's ad numbers are all above the earlier folders'.
- New ads take every number after the newest, in the site's usual step. They have today's average
  number of pictures, and come at the pace of the last 28 days. No file is projected to be deleted.
- Numbers far above the rest are strays, and not the newest, if they're in under 5% of the names.
- A scheme is lopsided if its fullest folder will have over 1.5 times the average.
- Of the schemes that fit, the best isn't lopsided, then spreads new pictures over several folders,
  then has the fewest folders, then isn't a prefix, and then has the smallest fullest folder.
