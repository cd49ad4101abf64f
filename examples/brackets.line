# A bracket line, with the price of each extra slot and what one more bracket earns.
margin 1.50

buffer blanks 1 cost 150
buffer frames 1 cost 400 max 6

station Press
  starts
  cycle 40s
  breaks every 40m for 3m
  gives blanks

station Weld
  takes blanks
  cycle 42s
  variation 20%
  gives frames

station Paint
  takes frames
  cycle 36s
  changeover every 50 parts for 4m
  ships
