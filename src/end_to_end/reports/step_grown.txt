Examined 130 names.

names  pattern     what varies (#)
  130  ad{ad}.jpg  ad4####.jpg

Every name fits a pattern.

Later means after 130 more pictures, for about 130 ads.
Their numbers rise by 10 from 41290.

Schemes use the ad's number or date. A folder is overfull above 100 files.
                          empty  fullest  empty  fullest  most new
scheme           folders    now      now  later    later    in one  verdict
first digit           10      9      130      9      260       130  all new in one overfull folder
first 2 digits       100     98      100     97      100        70  fits, but lopsided
digit 2               10      8      100      7      100        70  fits, but lopsided
digits 2 to 3        100     96      100     83      100        10  fits, but lopsided
last digit            10      0       40      0      170       130  all new in one overfull folder
last 2 digits        100      0        4      0       17        13  fits, but lopsided
remainder by 16       16      0       11      0       27        17  fits, but lopsided
remainder by 31       31      0        5      0       10         5  fits
remainder by 64       64      0        3      0        7         5  fits, but lopsided
remainder by 97       97      0        3      0        4         2  fits

Recommended: remainder by 31
  Now: 31 folders, 0 empty. The fullest is 11/, with 5 files.
  Later: 31 folders, 0 empty. The fullest is 17/, with 10 files.
  For example, ad40965.jpg goes in 14/.
