nodes north south design

north: create 7 panels 12 price 9800
wait

# The customer accepts revision 1 just as the design office changes it.
south: accept 7 revision 1
design: revise 7 panels 14 price 11200
wait
south: accept 7 revision 2
wait
north: revise 7 price 12000
wait

# A withdrawn quote is only erased once every node has the marker.
north: create 8 panels 6 price 5400
wait
crash design
north: withdraw 8
wait 3000
restart design
wait 3000
south: create 8 panels 6 price 5400
wait

# North is cut off just after it sends out an edit.
north: create 9 panels 20 price 15000
wait
north: revise 9 price 14500
wait 10
split north
wait
south: show 9
