# Only the pro has paddles on its back.
model=lite,buttons=a+b+x+y+l1+r1+select+home+power
model=pro,buttons=a+b+x+y+l1+r1+select+home+power+l4+r4

mode=play,start
mode=system,menu

hold=power,ms=2000,do=power_off,reserved
tap=home+r1,do=screenshot,reserved

in=play,tap=home,open=system
in=system,tap=a,do=choose
in=system,tap=b,back
