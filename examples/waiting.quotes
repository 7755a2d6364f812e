# A customer is waiting at a branch that's cut off, so the adviser sets limits.
nodes north south design

north: create 7 panels 12 price 9800
wait

split north
north: revise 7 price 9000 within 500
north: show 7 within 200
wait

# This edit is sent out before its time is up, so it can't be refused.
south: revise 7 price 9500 within 15
wait
design: show 7 within 500
