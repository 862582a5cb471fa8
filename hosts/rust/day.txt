# Ann works full time, and Bob and Cy half time.
weight north ann 2
weight north bob 1
weight north cy 1
account acme bob

lead L1 globex north 8000
accept L1 ann

# Bob turns a lead down, and Cy doesn't answer.
lead L2 initech north 3000
decline L2 bob
wait 45
accept L2 ann

# Acme is Bob's account, so this takes nobody's turn.
lead L3 acme north 20000

# Cy has no share in what comes in during a vacation.
away cy
lead L4 umbrella north 6000
accept L4 bob
back cy
standings north

# The first lead was worthless.
disqualify L1
standings north

# The month ends, and then L4 proves worthless too.
close Jan
disqualify L4
periods

# Cy asks where L2 went, and Bob asks what became of his share.
history L2
statement north Jan
entries north bob Jan
statement north
entries north bob

# A lead worth 12,000 is mistyped, which would cost Ann hundreds of turns.
lead L5 hooli north 1200000
accept L5 ann
correct L5 12000
standings north
history L5
statement north
entries north ann

# Nobody takes L6 overnight, and L7 comes in with a mistyped territory.
lead L6 stark north 4000
decline L6 bob
wait 600
lead L7 wayne North 2500
stalled
territory L7 north
again L6
stalled
