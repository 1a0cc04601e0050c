machine ann ssh
machine bob ssh files
machine cy ssh

use ann weekdays 09:00-17:00
use bob weekdays 09:00-17:00
use cy weekdays 09:00-17:00

request bob files day 1 03:00  # a client wants bob while it's asleep
down cy day 1 20:00            # cy is unplugged in its sleep
