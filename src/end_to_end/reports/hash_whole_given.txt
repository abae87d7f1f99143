Examined 4 names.

names  pattern       what varies (#)
    3  {ad}a{n}.jpg  100012#a#.jpg

1 name fits no pattern:
  1000124b2.jpg

Later means after 3 more pictures, for about 2 ads.
Their numbers rise by 1 from 1000124.

Schemes use the ad's number or date. A folder is overfull above 10,000 files.
                          empty  fullest  empty  fullest  most new
scheme           folders    now      now  later    later    in one  verdict
first digit           10      9        3      9        6         3  fits, but lopsided
first 2 digits       100     99        3     99        6         3  fits, but lopsided
last digit            10      8        2      6        2         2  fits, but lopsided
last 2 digits        100     98        2     96        2         2  fits, but lopsided
remainder by 16       16     14        2     12        2         2  fits, but lopsided
remainder by 31       31     29        2     27        2         2  fits, but lopsided
remainder by 64       64     62        2     60        2         2  fits, but lopsided
remainder by 97       97     95        2     93        2         2  fits, but lopsided

Recommended: last digit
  Now: 10 folders, 8 empty. The fullest is 3/, with 2 files.
  Later: 10 folders, 6 empty. The fullest is 3/, with 2 files.
  For example, 1000123a2.jpg goes in 3/.
  Names that fit no pattern go in other/.
