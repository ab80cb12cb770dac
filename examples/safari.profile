mode=photo
mode=help

in=play,tap=select,to=photo
in=photo,tap=l4,to=play  # The lite has no l4.
in=play+photo,tap=y,open=help
in=help,tap=b,back
