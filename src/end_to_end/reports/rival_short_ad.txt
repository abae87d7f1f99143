Examined 90 names.

names  pattern          what varies (#)
   90  {ad}_DSC{n}.jpg  41##_DSC1####.jpg

Every name fits a pattern.

Later means after 90 more pictures, for about 30 ads.
Their numbers rise by 1 from 4129.

Schemes use the ad's number or date. A folder is overfull above 10,000 files.
                          empty  fullest  empty  fullest  most new
scheme           folders    now      now  later    later    in one  verdict
first digit           10      9       90      9      180        90  fits, but lopsided
first 2 digits       100     99       90     99      180        90  fits, but lopsided
digit 3               10      7       30      4       30        30  fits, but lopsided
last digit            10      0        9      0       18         9  fits
last 2 digits        100     70        3     40        3         3  fits, but lopsided
remainder by 16       16      0        6      0       12         6  fits
remainder by 31       31      1        3      0        6         3  fits
remainder by 64       64     34        3      4        3         3  fits
remainder by 97       97     67        3     37        3         3  fits, but lopsided

Recommended: last digit
  Now: 10 folders, 0 empty. The fullest is 0/, with 9 files.
  Later: 10 folders, 0 empty. The fullest is 0/, with 18 files.
  For example, 4115_DSC14266.jpg goes in 5/.

Warning: {ad}_DSC{n}.jpg is a guess, and {n}_DSC{ad}.jpg may be right. Settle it with --pattern.
