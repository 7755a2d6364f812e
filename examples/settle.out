     0 ms  #1 north: create 7 panels 12 price 9800.00
    18 ms  #1 accepted: revision 1, 12 panels for 9800.00
    18 ms  #2 north: revise 7 price 9000.00 ref N-1
    36 ms  north crashes
    36 ms  #2 uncertain: the node crashed before it answered
    36 ms  #3 design: revise 7 price 9500.00
    63 ms  #3 accepted: revision 3, 12 panels for 9500.00
    63 ms  #4 south: check 7 ref N-1
    88 ms  #4 shown: landed as revision 2, since followed by revision 3, 12 panels for 9500.00
    88 ms  #5 south: revise 7 price 9000.00 ref N-1
   116 ms  #5 accepted: already landed as revision 2, since followed by revision 3, 12 panels for 9500.00

Edits: 3 accepted, 0 refused, 1 uncertain
Quote 7 on south, design: revision 3, 12 panels for 9500.00
Quote 7 on north: revision 2, 12 panels for 9000.00
Where the nodes differ, a copy may be out of date or may never have landed. Use `show` to be sure.
