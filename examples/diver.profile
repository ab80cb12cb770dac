mode=map

in=play,hold=y,ms=600,do=dive
in=play,hold=y,open=map
in=map,tap=home,open=system
in=system,tap=a,do=buy
tap=x,do=choose
