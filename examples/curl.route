loop 50
start 0 0
door 200 0
bend 200 120
bend 140 60
wait 30            # the crossing is just ahead
walk 140 -60
lift 260 -60
turnstile 380 -60
