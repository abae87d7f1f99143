# Notes

## Open questions
- **Which part of a name is the advertisement?** SPEC.md doesn't say. It's taken to be one decimal
  serial number in the name, which the survey guesses and shows, and which `--pattern` overrides.
  Names with no such number, such as hashes, fit no pattern.
- **How full is overfull?** More files in one folder than `--limit`, which is 10,000 by default.
- **How far ahead should it look?** Until `--arrivals` more pictures have come, which by default is
  as many as there are now.
- **Which dates?** Those written in the names. A file's time can't be worked out from its name, so
  the site couldn't find a picture by it.

## Rules that must always hold
1. Every scheme gives each name exactly one destination.
2. Each scheme's bucket counts add up to the names examined, even while files come and go.
3. The recommended scheme never separates an advertisement's pictures.
4. A scheme that sends all new arrivals into one overfull bucket is never recommended.
5. Memory use doesn't grow with the number of files.
6. The survey never changes my folder.
