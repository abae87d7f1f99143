Examined 101 names.

names  pattern       what varies (#)
  100  {ad}_{n}.jpg  410##_#.jpg

1 name fits no pattern:
  Thumbs.db

Later means after 100 more pictures, for about 50 ads.
Their numbers rise by 1 from 41049.

Schemes use the ad's number or date. A folder is overfull above 10 files.
                          empty  fullest  empty  fullest  most new
scheme           folders    now      now  later    later    in one  verdict
first digit           10      9      100      9      200       100  all new in one overfull folder
first 2 digits       100     99      100     99      200       100  all new in one overfull folder
digit 4               10      5       20      0       20        20  overfull now
last digit            10      0       10      0       20        10  overfull later
last 2 digits        100     50        2      0        2         2  fits
remainder by 16       16      0        8      0       14         8  overfull later
remainder by 31       31      0        4      0        8         4  fits
remainder by 64       64     14        2      0        4         2  fits
remainder by 97       97     47        2      0        4         2  fits, but lopsided

Recommended: last 2 digits
  Now: 100 folders, 50 empty. The fullest is 00/, with 2 files.
  Later: 100 folders, 0 empty. The fullest is 00/, with 2 files.
  For example, 41025_1.jpg goes in 25/.
  Names that fit no pattern go in other/.
  Chosen with --scheme. Its verdict: fits.
