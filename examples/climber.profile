mode=pause,exclusive

tap=a,do=jump
tap=select,open=pause
in=pause,tap=b,back
