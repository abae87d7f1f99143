Examined 100 names.

names  pattern            what varies (#)
   60  thumb_{ad}.jpg     thumb_410##.jpg
   40  *{n}-{ad}_{n}.jpg  *1##-410##_1.jpg

Every name fits a pattern.

Later means after 100 more pictures, for about 60 ads.
Their numbers rise by 1 from 41059.

Schemes use the ad's number or date. A folder is overfull above 10,000 files.
                          empty  fullest  empty  fullest  most new
scheme           folders    now      now  later    later    in one  verdict
first digit           10      9      100      9      200       100  fits, but lopsided
first 2 digits       100     99      100     99      200       100  fits, but lopsided
digit 4               10      4       20      0       37        17  fits, but lopsided
last digit            10      0       10      0       20        10  fits
last 2 digits        100     40        2      0        4         2  fits, but lopsided
remainder by 16       16      0        7      0       14         7  fits
remainder by 31       31      0        4      0        8         4  fits
remainder by 64       64      4        2      0        4         2  fits
remainder by 97       97     37        2      0        4         2  fits, but lopsided

Recommended: last digit
  Now: 10 folders, 0 empty. The fullest is 0/, with 10 files.
  Later: 10 folders, 0 empty. The fullest is 0/, with 20 files.
  For example, thumb_41010.jpg goes in 0/.
