Examined 400 names.

names  pattern              what varies (#)
  400  {date}_{ad}_{n}.jpg  202502##_41###_#.jpg

Every name fits a pattern.

Later means after 400 more pictures, for about 380 ads.
Their numbers rise by 1 from 41379.
They come at 400 pictures in 19 days, after 2025-02-28.

Schemes use the ad's number or date. A folder is overfull above 10,000 files.
                           empty  fullest  empty  fullest  most new
scheme            folders    now      now  later    later    in one  verdict
first digit            10      9      400      9      800       400  fits, but lopsided
first 2 digits        100     99      400     99      800       400  fits, but lopsided
digit 3                10      6      120      2      120       105  fits
digits 3 to 4         100     62       14     24       14        11  fits, but lopsided
last digit             10      0       40      0       80        40  fits
last 2 digits         100      0        5      0       10         5  fits
remainder by 16        16      0       26      0       52        26  fits
remainder by 31        31      0       14      0       27        14  fits
remainder by 64        64      0        7      0       14         7  fits
remainder by 97        97      0        5      0       10         5  fits
remainder by 256      256      0        3      0        5         3  fits, but lopsided
date, by year           1      0      400      0      800       400  fits
date, by month          1      0      400      0      400       400  fits
date, by day           19      0       22      0       22        22  may split an ad

Recommended: last digit
  Now: 10 folders, 0 empty. The fullest is 0/, with 40 files.
  Later: 10 folders, 0 empty. The fullest is 0/, with 80 files.
  For example, 20250219_41198_1.jpg goes in 8/.
