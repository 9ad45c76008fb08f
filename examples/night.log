machine desk
machine booth

# Two round trips, 90 seconds apart
message desk 1 480000 booth 1 384034
message booth 1 384034 desk 1 480020
message desk 1 4800000 booth 1 4704250
message booth 1 4704250 desk 1 4800020

stop booth 1 5000000
marker chorus desk 1 2400000
