Desk at 12:00
  Ito  here 11:30  102  ready 13:40, wait 100 min
  Roy  due 14:00   201  ready 12:05, no wait       promised 14:00, kept

Ana: 40 of 120 min
  12:00-12:10  101  finish first
  13:00-13:30  102

Ben: 0 of 60 min
