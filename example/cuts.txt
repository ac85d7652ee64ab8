# The first frame of each new shot.
00:00:08:00
00:00:16:12
