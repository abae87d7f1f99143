Examined 6 names.

names  pattern       what varies (#)
    6  {n}_{ad}.jpg  1712300###_4600#.jpg

Every name fits a pattern.

Later means after 6 more pictures, for about 3 ads.
Their numbers rise by 1 from 46002.

Schemes use the ad's number or date. A folder is overfull above 10,000 files.
                          empty  fullest  empty  fullest  most new
scheme           folders    now      now  later    later    in one  verdict
first digit           10      9        6      9       12         6  fits, but lopsided
first 2 digits       100     99        6     99       12         6  fits, but lopsided
last digit            10      7        2      4        2         2  fits, but lopsided
last 2 digits        100     97        2     94        2         2  fits, but lopsided
remainder by 16       16     13        2     10        2         2  fits, but lopsided
remainder by 31       31     28        2     25        2         2  fits, but lopsided
remainder by 64       64     61        2     58        2         2  fits, but lopsided
remainder by 97       97     94        2     91        2         2  fits, but lopsided

Recommended: last digit
  Now: 10 folders, 7 empty. The fullest is 0/, with 2 files.
  Later: 10 folders, 4 empty. The fullest is 0/, with 2 files.
  For example, 1712300124_46001.jpg goes in 1/.
