Examined 61 names.

names  pattern                            what varies (#)
   61  {year}-{month}-{day}_{ad}_{n}.jpg  2026-03-1#_410##_#.jpg

Every name fits a pattern.

Later means after 61 more pictures, for about 30 ads.
Their numbers rise by 1 from 41029.
They come at 61 pictures in 3 days, after 2026-03-12.

Schemes use the ad's number or date. A folder is overfull above 25 files.
                          empty  fullest  empty  fullest  most new
scheme           folders    now      now  later    later    in one  verdict
first digit           10      9       61      9      122        61  all new in one overfull folder
first 2 digits       100     99       61     99      122        61  all new in one overfull folder
digit 4               10      7       21      4       21        21  fits, but lopsided
last digit            10      0        7      0       13         7  fits
last 2 digits        100     70        3     40        3         3  fits, but lopsided
remainder by 16       16      0        5      0        9         5  fits
remainder by 31       31      1        3      0        5         3  fits
remainder by 64       64     34        3      4        3         3  fits, but lopsided
remainder by 97       97     67        3     37        3         3  fits, but lopsided
date, by year          1      0       61      0      122        61  all new in one overfull folder
date, by month         1      0       61      0      122        61  all new in one overfull folder
date, by day           3      0       21      0       22        22  may split an ad

No scheme is recommended, since date, by day may split an ad.
