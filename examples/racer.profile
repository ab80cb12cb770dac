mode=garage
mode=photo

in=play,tap=a,do=accelerate
in=play,tap=l1+a,do=boost  # The line above takes this press.
in=play,tap=select,to=garage
in=garage,tap=b,to=play
in=garage,hold=l1+r1,ms=800,to=photo
in=photo,tap=l4,to=garage  # The lite has no l4.
