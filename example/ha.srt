1
00:00:01,000 --> 00:00:03,000
Barka da safiya, abokina!

2
00:00:03,080 --> 00:00:06,000
Sannu, Tola!

3
00:00:08,120 --> 00:00:10,600
Ina jar ƙwallon?

4
00:00:12,000 --> 00:00:14,000
Ina tsammanin ta gangara zuwa
ƙarƙashin bishiyar mangwaro!

5
00:00:20,000 --> 00:00:23,600
<i>Mu tafi gida.</i>
