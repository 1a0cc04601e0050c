# Three days in a small office. Day 1 is a Monday.
run 3d
loss 5%

machine ann ssh files
machine bob ssh
machine cy  ssh printer
machine dee ssh
machine eve ssh builds

use ann weekdays 09:00-17:00
use bob weekdays 08:00-16:30
use cy  weekdays 10:00-19:00
use dee weekdays 09:30-18:00
use eve weekdays 13:00-23:00
use bob day 2 21:00-23:30

request ann files day 1 22:30  # wakes ann
request cy  web   day 2 03:00  # cy has no such service, so this wakes nobody

down dee day 1 20:00           # taken away in its sleep
request dee ssh day 2 02:00

down eve day 2 22:00 for 12h   # crashes while watching over others
