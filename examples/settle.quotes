# An adviser's branch crashes in the middle of an edit, and its reference settles what happened.
nodes north south design

north: create 7 panels 12 price 9800
wait

north: revise 7 price 9000 ref N-1
wait 18
crash north

# The design office changes the price again. Sending the edit again mustn't undo that.
design: revise 7 price 9500
wait
south: check 7 ref N-1
wait
south: revise 7 price 9000 ref N-1
