# A minute's commute, in a two-second loop.
fps 25
loop 50
size 28
speed 108

start 0 0
door 200 0
walk 380 0

# A curl, which crosses the road that led to it.
bend 380 140
bend 310 70
wait 30
walk 310 -40
bend 370 -100
walk 440 -100
turnstile 550 -100
walk 820 -100
bend 900 -20
walk 900 20
lift 900 150
walk 900 200

# The long road west.
bend 820 280
walk 740 280
door 620 280
walk 190 280
turnstile 80 280
bend 0 360
lift 0 480
bend 70 550
door 170 550

# Weave back east, across the long road.
bend 250 470
walk 250 340
wait 30
walk 250 140
bend 130 140
bend 190 200
wait 30
walk 390 200
bend 420 230
wait 30
walk 420 350
door 420 480
bend 560 480
walk 560 340
wait 30
walk 560 190
turnstile 560 90
bend 780 90
walk 780 220
wait 30
walk 780 430

# One more curl, and home.
bend 900 430
bend 840 370
wait 30
walk 720 370
bend 660 430
walk 660 490
bend 720 550
door 900 550
