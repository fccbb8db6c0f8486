flight,from,to,departs,arrives,spare
UA725,ORD,SFO,2027-01-07 07:30,2027-01-07 10:20,6
NH975,HND,SYD,2027-01-07 22:45,2027-01-08 10:15,2
KL155,FRA,AMS,2027-01-07 14:55,2027-01-07 16:10,6
LH501,FRA,LHR,2027-01-07 15:00,2027-01-07 15:40,4
SK732,FRA,CPH,2027-01-07 15:20,2027-01-07 16:45,6
TK973,FRA,IST,2027-01-07 15:40,2027-01-07 20:50,12
QR647,FRA,DOH,2027-01-07 16:05,2027-01-08 00:10,20
KL467,AMS,OSL,2027-01-07 17:05,2027-01-07 18:50,20
LH596,FRA,JFK,2027-01-07 17:10,2027-01-07 19:50,10
KL799,AMS,JFK,2027-01-07 17:15,2027-01-07 19:25,8
SK385,CPH,OSL,2027-01-07 17:25,2027-01-07 18:35,4
SQ232,SIN,SYD,2027-01-08 00:45,2027-01-08 11:35,10
BA337,LHR,JFK,2027-01-07 17:00,2027-01-07 19:55,8
LH672,FRA,LHR,2027-01-07 18:00,2027-01-07 18:40,15
UA463,SFO,HNL,2027-01-07 09:00,2027-01-07 12:35,4
BA184,LHR,ORD,2027-01-07 17:15,2027-01-07 19:55,2
TK724,FRA,IST,2027-01-07 18:35,2027-01-07 23:45,4
QR507,DOH,SYD,2027-01-07 20:40,2027-01-08 18:50,8
KL792,FRA,AMS,2027-01-07 19:10,2027-01-07 20:25,12
SK384,OSL,TOS,2027-01-07 19:20,2027-01-07 21:15,20
BA997,LHR,DEL,2027-01-07 18:55,2027-01-08 08:55,20
TK909,IST,DEL,2027-01-07 21:55,2027-01-08 06:30,20
SK627,FRA,CPH,2027-01-07 20:05,2027-01-07 21:30,12
NH286,FRA,HND,2027-01-07 20:45,2027-01-08 17:45,8
BA831,LHR,JFK,2027-01-07 20:05,2027-01-07 23:00,15
AI249,FRA,DEL,2027-01-07 21:15,2027-01-08 09:35,4
KL525,AMS,OSL,2027-01-07 21:20,2027-01-07 23:05,8
LH932,FRA,LHR,2027-01-07 21:30,2027-01-07 22:10,8
LH228,FRA,OSL,2027-01-07 21:45,2027-01-07 23:45,15
QF336,LHR,SIN,2027-01-07 20:50,2027-01-08 17:50,12
SQ388,FRA,SIN,2027-01-07 21:55,2027-01-08 17:10,10
SK663,CPH,OSL,2027-01-07 22:10,2027-01-07 23:20,8
SK662,OSL,TOS,2027-01-07 22:55,2027-01-08 00:50,6
QR500,DOH,SYD,2027-01-08 01:05,2027-01-08 23:15,6
TK270,IST,SIN,2027-01-08 01:50,2027-01-08 17:25,12
QR353,DOH,DEL,2027-01-08 02:05,2027-01-08 08:10,10
TK182,IST,HND,2027-01-08 02:05,2027-01-08 19:15,6
TK511,IST,DEL,2027-01-08 02:10,2027-01-08 10:45,2
QR885,DOH,SIN,2027-01-08 02:30,2027-01-08 15:10,2
UA572,SFO,HNL,2027-01-07 16:40,2027-01-07 20:15,20
UA219,JFK,SFO,2027-01-07 21:45,2027-01-08 01:15,6
UA272,ORD,SFO,2027-01-07 21:50,2027-01-08 00:40,6
KL883,FRA,AMS,2027-01-08 06:55,2027-01-08 08:10,8
LH850,FRA,LHR,2027-01-08 07:00,2027-01-08 07:40,15
SK540,OSL,TOS,2027-01-08 08:00,2027-01-08 09:55,15
SK823,CPH,OSL,2027-01-08 08:00,2027-01-08 09:10,20
BA774,LHR,JFK,2027-01-08 08:25,2027-01-08 11:20,8
KL489,AMS,JFK,2027-01-08 09:30,2027-01-08 11:40,12
SK770,FRA,CPH,2027-01-08 09:50,2027-01-08 11:15,4
LH807,FRA,OSL,2027-01-08 10:15,2027-01-08 12:15,4
UA338,FRA,SFO,2027-01-08 10:20,2027-01-08 12:50,6
QR478,FRA,DOH,2027-01-08 10:30,2027-01-08 18:35,20
UA112,FRA,ORD,2027-01-08 10:45,2027-01-08 13:00,10
LH703,FRA,JFK,2027-01-08 10:55,2027-01-08 13:35,6
NH369,FRA,HND,2027-01-08 11:30,2027-01-09 08:30,6
TK426,FRA,IST,2027-01-08 11:35,2027-01-08 16:45,10
SQ104,FRA,SIN,2027-01-08 11:40,2027-01-09 06:55,4
BA280,LHR,ORD,2027-01-08 11:10,2027-01-08 13:50,20
UA605,JFK,SFO,2027-01-08 07:00,2027-01-08 10:30,15
SK240,OSL,TOS,2027-01-08 13:15,2027-01-08 15:10,4
SQ908,SIN,SYD,2027-01-08 20:20,2027-01-09 07:10,12
AI957,FRA,DEL,2027-01-08 13:30,2027-01-09 01:50,10
NH323,HND,HNL,2027-01-08 21:55,2027-01-08 09:55,15
UA725,ORD,SFO,2027-01-08 07:30,2027-01-08 10:20,2
NH975,HND,SYD,2027-01-08 22:45,2027-01-09 10:15,12
KL155,FRA,AMS,2027-01-08 14:55,2027-01-08 16:10,4
LH501,FRA,LHR,2027-01-08 15:00,2027-01-08 15:40,20
SK732,FRA,CPH,2027-01-08 15:20,2027-01-08 16:45,4
TK973,FRA,IST,2027-01-08 15:40,2027-01-08 20:50,20
QR647,FRA,DOH,2027-01-08 16:05,2027-01-09 00:10,20
KL467,AMS,OSL,2027-01-08 17:05,2027-01-08 18:50,8
LH596,FRA,JFK,2027-01-08 17:10,2027-01-08 19:50,4
KL799,AMS,JFK,2027-01-08 17:15,2027-01-08 19:25,4
SK385,CPH,OSL,2027-01-08 17:25,2027-01-08 18:35,4
SQ232,SIN,SYD,2027-01-09 00:45,2027-01-09 11:35,8
BA337,LHR,JFK,2027-01-08 17:00,2027-01-08 19:55,8
LH672,FRA,LHR,2027-01-08 18:00,2027-01-08 18:40,2
UA463,SFO,HNL,2027-01-08 09:00,2027-01-08 12:35,2
BA184,LHR,ORD,2027-01-08 17:15,2027-01-08 19:55,2
TK724,FRA,IST,2027-01-08 18:35,2027-01-08 23:45,4
QR507,DOH,SYD,2027-01-08 20:40,2027-01-09 18:50,8
KL792,FRA,AMS,2027-01-08 19:10,2027-01-08 20:25,2
SK384,OSL,TOS,2027-01-08 19:20,2027-01-08 21:15,15
BA997,LHR,DEL,2027-01-08 18:55,2027-01-09 08:55,10
TK909,IST,DEL,2027-01-08 21:55,2027-01-09 06:30,6
SK627,FRA,CPH,2027-01-08 20:05,2027-01-08 21:30,2
NH286,FRA,HND,2027-01-08 20:45,2027-01-09 17:45,12
BA831,LHR,JFK,2027-01-08 20:05,2027-01-08 23:00,8
AI249,FRA,DEL,2027-01-08 21:15,2027-01-09 09:35,6
KL525,AMS,OSL,2027-01-08 21:20,2027-01-08 23:05,20
LH932,FRA,LHR,2027-01-08 21:30,2027-01-08 22:10,4
LH228,FRA,OSL,2027-01-08 21:45,2027-01-08 23:45,6
QF336,LHR,SIN,2027-01-08 20:50,2027-01-09 17:50,20
SQ388,FRA,SIN,2027-01-08 21:55,2027-01-09 17:10,20
SK663,CPH,OSL,2027-01-08 22:10,2027-01-08 23:20,20
SK662,OSL,TOS,2027-01-08 22:55,2027-01-09 00:50,6
QR500,DOH,SYD,2027-01-09 01:05,2027-01-09 23:15,15
TK270,IST,SIN,2027-01-09 01:50,2027-01-09 17:25,6
QR353,DOH,DEL,2027-01-09 02:05,2027-01-09 08:10,8
TK182,IST,HND,2027-01-09 02:05,2027-01-09 19:15,2
TK511,IST,DEL,2027-01-09 02:10,2027-01-09 10:45,6
QR885,DOH,SIN,2027-01-09 02:30,2027-01-09 15:10,4
UA572,SFO,HNL,2027-01-08 16:40,2027-01-08 20:15,4
UA219,JFK,SFO,2027-01-08 21:45,2027-01-09 01:15,2
UA272,ORD,SFO,2027-01-08 21:50,2027-01-09 00:40,6
KL883,FRA,AMS,2027-01-09 06:55,2027-01-09 08:10,20
LH850,FRA,LHR,2027-01-09 07:00,2027-01-09 07:40,15
SK540,OSL,TOS,2027-01-09 08:00,2027-01-09 09:55,12
SK823,CPH,OSL,2027-01-09 08:00,2027-01-09 09:10,12
BA774,LHR,JFK,2027-01-09 08:25,2027-01-09 11:20,12
KL489,AMS,JFK,2027-01-09 09:30,2027-01-09 11:40,4
SK770,FRA,CPH,2027-01-09 09:50,2027-01-09 11:15,2
LH807,FRA,OSL,2027-01-09 10:15,2027-01-09 12:15,8
UA338,FRA,SFO,2027-01-09 10:20,2027-01-09 12:50,12
QR478,FRA,DOH,2027-01-09 10:30,2027-01-09 18:35,20
UA112,FRA,ORD,2027-01-09 10:45,2027-01-09 13:00,12
LH703,FRA,JFK,2027-01-09 10:55,2027-01-09 13:35,2
NH369,FRA,HND,2027-01-09 11:30,2027-01-10 08:30,2
TK426,FRA,IST,2027-01-09 11:35,2027-01-09 16:45,12
SQ104,FRA,SIN,2027-01-09 11:40,2027-01-10 06:55,12
BA280,LHR,ORD,2027-01-09 11:10,2027-01-09 13:50,12
UA605,JFK,SFO,2027-01-09 07:00,2027-01-09 10:30,6
SK240,OSL,TOS,2027-01-09 13:15,2027-01-09 15:10,15
SQ908,SIN,SYD,2027-01-09 20:20,2027-01-10 07:10,10
NH323,HND,HNL,2027-01-09 21:55,2027-01-09 09:55,6
UA725,ORD,SFO,2027-01-09 07:30,2027-01-09 10:20,6
NH975,HND,SYD,2027-01-09 22:45,2027-01-10 10:15,20
KL467,AMS,OSL,2027-01-09 17:05,2027-01-09 18:50,12
KL799,AMS,JFK,2027-01-09 17:15,2027-01-09 19:25,8
SK385,CPH,OSL,2027-01-09 17:25,2027-01-09 18:35,15
BA337,LHR,JFK,2027-01-09 17:00,2027-01-09 19:55,8
UA463,SFO,HNL,2027-01-09 09:00,2027-01-09 12:35,12
BA184,LHR,ORD,2027-01-09 17:15,2027-01-09 19:55,10
QR507,DOH,SYD,2027-01-09 20:40,2027-01-10 18:50,2
SK384,OSL,TOS,2027-01-09 19:20,2027-01-09 21:15,4
BA997,LHR,DEL,2027-01-09 18:55,2027-01-10 08:55,8
TK909,IST,DEL,2027-01-09 21:55,2027-01-10 06:30,20
BA831,LHR,JFK,2027-01-09 20:05,2027-01-09 23:00,8
KL525,AMS,OSL,2027-01-09 21:20,2027-01-09 23:05,2
QF336,LHR,SIN,2027-01-09 20:50,2027-01-10 17:50,12
SK663,CPH,OSL,2027-01-09 22:10,2027-01-09 23:20,6
SK662,OSL,TOS,2027-01-09 22:55,2027-01-10 00:50,6
UA572,SFO,HNL,2027-01-09 16:40,2027-01-09 20:15,2
UA219,JFK,SFO,2027-01-09 21:45,2027-01-10 01:15,20
UA272,ORD,SFO,2027-01-09 21:50,2027-01-10 00:40,20
