nodes north south design
north: create 7 panels 12 price 9800
wait
south: accept 7 revision 1
design: revise 7 panels 14 price 11200
wait
south: accept 7 revision 2
