1
00:00:01,000 --> 00:00:03,000
Ẹ káàárọ̀, ọ̀rẹ́ mi!

2
00:00:03,080 --> 00:00:06,000
Báwo ni, Tọ́lá!

3
00:00:08,120 --> 00:00:10,600
Níbo ni bọ́ọ̀lù pupa
náà wà?

4
00:00:12,000 --> 00:00:14,000
Mo rò pé ó ti yí lọ
sí abẹ́ igi máńgòrò ńlá yẹn!

5
00:00:20,000 --> 00:00:23,600
<i>Jẹ́ ká lọ sílé.</i>
