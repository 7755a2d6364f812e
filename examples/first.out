     0 ms  #1 north: create 7 panels 12 price 9800.00
    18 ms  #1 accepted: revision 1, 12 panels for 9800.00
    18 ms  #2 south: accept 7 revision 1
    18 ms  #3 design: revise 7 panels 14 price 11200.00
    43 ms  #3 accepted: revision 2, 14 panels for 11200.00
   115 ms  #2 refused: the quote is at revision 2
   115 ms  #4 south: accept 7 revision 2
   132 ms  #4 accepted: revision 3, 14 panels for 11200.00, frozen

Edits: 3 accepted, 1 refused, 0 uncertain
Quote 7 on north, south, design: revision 3, 14 panels for 11200.00, frozen
