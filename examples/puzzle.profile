mode=hints

in=play,tap=l1+a,do=rotate_back
in=play,tap=a,do=rotate
in=play,hold=y,do=pause,to=hints
in=hints,tap=b,to=play
