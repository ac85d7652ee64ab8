1
00:00:01,000 --> 00:00:03,000
Good morning, my friend!

2
00:00:03,080 --> 00:00:06,000
Hello, Tola!

3
00:00:08,120 --> 00:00:10,600
Where is the
red ball?

4
00:00:12,000 --> 00:00:14,000
I think it must have rolled
under that big mango tree!

5
00:00:20,000 --> 00:00:23,600
<i>Let's go home.</i>
