# Four workstations record for two hours. Only the booth and the stage reach the desk directly.
session 2h

machine desk --drift 12.5
machine booth --drift -31 --start 4s
machine stage --rate 96000 --drift 48.2 --start 10s
machine truck --rate 44100 --drift -7 --start 5m

link desk booth --delay 150us --jitter 2ms
link desk stage --delay 200us --return-delay 350us --jitter 1ms
link stage truck --delay 3ms --jitter 40ms --loss 10

restart booth --at 50m --down 30s

marker count-in --on desk --at 1m
marker chorus --on booth --at 40m
marker encore --on truck --at 1h59m
