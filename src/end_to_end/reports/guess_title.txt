Examined 2,704 names.

names  pattern            what varies (#)
1,827  *{ad}_{n}.jpg      *41###_#.jpg
  609  *{ad}.jpg          *41###.jpg
  268  *{n}_{ad}_{n}.jpg  *13_41##0_#.jpg

Every name fits a pattern.

Later means after 2,704 more pictures, for about 676 ads.
Their numbers rise by 1 from 41676.

Schemes use the ad's number or date. A folder is overfull above 10,000 files.
                           empty  fullest  empty  fullest  most new
scheme            folders    now      now  later    later    in one  verdict
first digit            10      9    2,704      9    5,408     2,704  fits, but lopsided
first 2 digits        100     99    2,704     98    3,996     1,412  fits, but lopsided
digit 3                10      3      400      0      800       400  fits
digits 3 to 4         100     32       40      0       80        40  fits
last digit             10      0      272      0      544       272  fits
last 2 digits         100      0       28      0       56        28  fits
last 3 digits       1,000    324        4      0        8         4  fits
remainder by 16        16      0      172      0      340       172  fits
remainder by 31        31      0       88      0      176        88  fits
remainder by 64        64      0       44      0       88        44  fits
remainder by 97        97      0       28      0       56        28  fits
remainder by 256      256      0       12      0       24        12  fits
remainder by 499      499      0        8      0       12         8  fits
remainder by 997      997    321        4      0        8         4  fits

Recommended: last digit
  Now: 10 folders, 0 empty. The fullest is 1/, with 272 files.
  Later: 10 folders, 0 empty. The fullest is 1/, with 544 files.
  For example, na_41339.jpg goes in 9/.
