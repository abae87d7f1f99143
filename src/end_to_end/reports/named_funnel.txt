Examined 60 names.

names  pattern         what varies (#)
   60  ad{ad}_{n}.jpg  ad41##0_#.jpg

Every name fits a pattern.

Later means after 60 more pictures, for about 30 ads.
Their numbers rise by 10 from 41290.

Schemes use the ad's number or date. A folder is overfull above 100 files.
                          empty  fullest  empty  fullest  most new
scheme           folders    now      now  later    later    in one  verdict
first digit           10      9       60      9      120        60  all new in one overfull folder
first 2 digits       100     99       60     99      120        60  all new in one overfull folder
digit 3               10      7       20      4       20        20  fits, but lopsided
digits 3 to 4        100     70        2     40        2         2  fits, but lopsided
last digit            10      9       60      9      120        60  all new in one overfull folder
last 2 digits        100     90        6     90       12         6  fits, but lopsided
remainder by 16       16      8        8      8       16         8  fits, but lopsided
remainder by 31       31      1        2      0        4         2  fits
remainder by 64       64     34        2     32        4         2  fits, but lopsided
remainder by 97       97     67        2     37        2         2  fits, but lopsided

No scheme is recommended, since last digit would send all new pictures into one overfull folder.
