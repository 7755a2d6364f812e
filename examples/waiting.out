     0 ms  #1 north: create 7 panels 12 price 9800.00
    18 ms  #1 accepted: revision 1, 12 panels for 9800.00
    18 ms  the network splits off north
    18 ms  #2 north: revise 7 price 9000.00 within 500
    18 ms  #3 north: show 7 within 200
   218 ms  #3 refused: not done within 200 ms
   518 ms  #2 refused: not done within 500 ms
   518 ms  #4 south: revise 7 price 9500.00 within 15
   533 ms  #4 uncertain: not done within 15 ms; the edit was sent out, and may have landed or may yet
   533 ms  #5 design: show 7 within 500
   560 ms  #5 shown: revision 2, 12 panels for 9500.00

Edits: 1 accepted, 1 refused, 1 uncertain
Quote 7 on south, design: revision 2, 12 panels for 9500.00
Quote 7 on north: revision 1, 12 panels for 9800.00
Where the nodes differ, a copy may be out of date or may never have landed. Use `show` to be sure.
