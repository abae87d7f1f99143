Examined 1,200 names.

names  pattern              what varies (#)
1,200  {date}_{ad}_{n}.jpg  202###15_###_1.jpg

Every name fits a pattern.

Later means after 1,200 more pictures, for about 600 ads.
Their numbers rise by 1 from 600.
They come at 50 pictures in 28 days, after 2026-12-15.

Schemes use the ad's number or date. A folder is overfull above 10,000 files.
                           empty  fullest  empty  fullest  most new
scheme            folders    now      now  later    later    in one  verdict
first digit            10      1      222      1      624       402  fits, but lopsided
first 2 digits        100      1       22      1      222       200  fits, but lopsided
last digit             10      0      120      0      240       120  fits
last 2 digits         100      0       12      0       24        12  fits
last 3 digits       1,000    400        2      0        4         2  fits, but lopsided
remainder by 16        16      0       76      0      150        76  fits
remainder by 31        31      0       40      0       78        40  fits
remainder by 64        64      0       20      0       38        20  fits
remainder by 97        97      0       14      0       26        14  fits
remainder by 256      256      0        6      0       10         6  fits
remainder by 499      499      0        4      0        6         4  fits
remainder by 997      997    397        2      0        4         2  fits, but lopsided
date, by year           2      0      600      0      652       652  may split an ad
date, by month         24      0       50      0       80        56  may split an ad
date, by day          700    676       50    747       50         2  may split an ad

Recommended: last digit
  Now: 10 folders, 0 empty. The fullest is 0/, with 120 files.
  Later: 10 folders, 0 empty. The fullest is 0/, with 240 files.
  For example, 20260115_10_1.jpg goes in 0/.

Warning: the ads' numbers don't rise with their dates, so don't rely on the later figures.
