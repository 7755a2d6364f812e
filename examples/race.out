     0 ms  #1 north: create 7 panels 12 price 9800.00
    18 ms  #1 accepted: revision 1, 12 panels for 9800.00
    18 ms  #2 south: accept 7 revision 1
    18 ms  #3 design: revise 7 panels 14 price 11200.00
    43 ms  #3 accepted: revision 2, 14 panels for 11200.00
   115 ms  #2 refused: the quote is at revision 2
   115 ms  #4 south: accept 7 revision 2
   132 ms  #4 accepted: revision 3, 14 panels for 11200.00, frozen
   132 ms  #5 north: revise 7 price 12000.00
   148 ms  #5 refused: the customer has accepted the quote
   148 ms  #6 north: create 8 panels 6 price 5400.00
   164 ms  #6 accepted: revision 1, 6 panels for 5400.00
   164 ms  design crashes
   164 ms  #7 north: withdraw 8
   189 ms  #7 accepted: revision 2, withdrawn
  3164 ms  design restarts
  3487 ms  quote 8 is erased
  6164 ms  #8 south: create 8 panels 6 price 5400.00
  6164 ms  #8 refused: the number belongs to an erased quote
  6164 ms  #9 north: create 9 panels 20 price 15000.00
  6183 ms  #9 accepted: revision 1, 20 panels for 15000.00
  6183 ms  #10 north: revise 9 price 14500.00
  6193 ms  the network splits off north
 11538 ms  #10 uncertain: the edit was sent out, but no majority confirmed it in time
 11538 ms  #11 south: show 9
 11566 ms  #11 shown: revision 1, 20 panels for 15000.00

Edits: 6 accepted, 3 refused, 1 uncertain
Quote 7 on north, south, design: revision 3, 14 panels for 11200.00, frozen
Quote 9 on north: revision 2, 20 panels for 14500.00
Quote 9 on south, design: revision 1, 20 panels for 15000.00
Where the nodes differ, a copy may be out of date or may never have landed. Use `show` to be sure.
