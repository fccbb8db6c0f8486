airport,time_zone,handling_minutes
FRA,Europe/Berlin,45
LHR,Europe/London,75
AMS,Europe/Amsterdam,50
CPH,Europe/Copenhagen,35
IST,Europe/Istanbul,60
DOH,Asia/Qatar,45
DEL,Asia/Kolkata,90
SIN,Asia/Singapore,50
HND,Asia/Tokyo,60
SYD,Australia/Sydney,75
JFK,America/New_York,90
ORD,America/Chicago,90
SFO,America/Los_Angeles,75
HNL,Pacific/Honolulu,60
OSL,Europe/Oslo,35
TOS,Europe/Oslo,25
