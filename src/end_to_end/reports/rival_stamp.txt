Examined 6 names.

names  pattern       what varies (#)
    6  {ad}_{n}.jpg  1712300###_4600#.jpg

Every name fits a pattern.

Later means after 6 more pictures, for about 6 ads.
Their numbers rise by 1 from 1712300206.

Schemes use the ad's number or date. A folder is overfull above 10,000 files.
                          empty  fullest  empty  fullest  most new
scheme           folders    now      now  later    later    in one  verdict
first digit           10      9        6      9       12         6  fits, but lopsided
first 2 digits       100     99        6     99       12         6  fits, but lopsided
digit 8               10      7        3      7        7         6  fits, but lopsided
digits 8 to 9        100     94        1     93        4         3  fits, but lopsided
last digit            10      4        1      0        2         1  fits, but lopsided
last 2 digits        100     94        1     88        1         1  fits, but lopsided
remainder by 16       16     10        1      6        2         1  fits, but lopsided
remainder by 31       31     25        1     20        2         1  fits, but lopsided
remainder by 64       64     58        1     53        2         1  fits, but lopsided
remainder by 97       97     91        1     85        1         1  fits, but lopsided

Recommended: last digit
  Now: 10 folders, 4 empty. The fullest is 1/, with 1 file.
  Later: 10 folders, 0 empty. The fullest is 1/, with 2 files.
  For example, 1712300124_46001.jpg goes in 4/.

Warning: {ad}_{n}.jpg is a guess, and {n}_{ad}.jpg may be right. Settle it with --pattern.
