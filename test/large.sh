#!/bin/sh
# Runs the built program, $PROGRAM, on large inputs. It runs in an empty folder.
set -e

# Three branches each make 10,000 edits to one quote at once, and each lands exactly once.
awk 'BEGIN {
  print "nodes a b c\na: create 1 panels 1 price 1\nwait"
  for (i = 0; i < 10000; i++) print "a: revise 1 panels 2\nb: revise 1 price 3\nc: revise 1 price 3"
}' | "$PROGRAM" run - > out
grep -qx 'Edits: 30001 accepted, 0 refused, 0 uncertain' out
grep -qx 'Quote 1 on a, b, c: revision 30001, 2 panels for 3.00' out

# Three branches each send the same 30,000 edits at once. The quote remembers every reference.
awk 'BEGIN {
  print "nodes a b c\na: create 1 panels 1 price 1 ref c\nwait"
  for (i = 0; i < 90000; i++) print substr("abc", i % 3 + 1, 1) ": revise 1 price 3 ref r" int(i / 3)
  print "wait\nb: check 1 ref r0"
}' | "$PROGRAM" run - > out
grep -qx 'Edits: 90001 accepted, 0 refused, 0 uncertain' out
[ "$(grep -c 'accepted: already landed as' out)" = 60000 ]
grep -q 'shown: landed as revision 2, since followed by revision 30001,' out

# 20,000 quotes are created at once, and then withdrawn at once, and old messages revive none.
awk 'BEGIN {
  print "nodes a b c"
  for (i = 1; i <= 20000; i++) print "a: create " i " panels 1 price 1"
  print "wait"
  for (i = 1; i <= 20000; i++) print (i % 2 ? "b" : "c") ": withdraw " i
}' | "$PROGRAM" run - --echo 30 > out
grep -qx 'Edits: 40000 accepted, 0 refused, 0 uncertain' out
grep -qx 'No node holds any quote.' out

# 20,000 even numbers are erased. Then the odd ones between them are free, and the even ones aren't.
awk 'BEGIN {
  print "nodes a b c"
  for (i = 2; i <= 40000; i += 2) print "a: create " i " panels 1 price 1\na: withdraw " i
  print "wait\nwait 3000"
  for (i = 40000; i >= 1; i--) print "b: create " i " panels 1 price 1"
}' | "$PROGRAM" run - > out
grep -qx 'Edits: 60000 accepted, 20000 refused, 0 uncertain' out
[ "$(grep -c '^Quote [0-9]*[13579] on' out)" = 20000 ]

# A node that's cut off has 200,000 requests in one queue, whose limits end in no order. Each is
# answered on time, and the edit that's behind them all lands once the network heals.
awk 'BEGIN {
  print "nodes a b c\nsplit a\na: create 1 panels 1 price 1"
  for (i = 0; i < 200000; i++) print "a: withdraw 1 within " 1 + i * 7919 % 2000
  print "a: revise 1 price 2 within 4294967295\nwait 2000\nheal"
}' | "$PROGRAM" run - > out
[ "$(grep -cE '^ *([0-9]+) ms  #[0-9]+ refused: not done within \1 ms$' out)" = 200000 ]
grep -qx 'Edits: 2 accepted, 200000 refused, 0 uncertain' out
grep -qx 'Quote 1 on a, b, c: revision 2, 1 panel for 2.00' out

# Every request of a long and stormy run is answered.
"$PROGRAM" random --nodes 5 --requests 100000 --loss 10 --echo 10 --outages 5 > out
[ "$(grep -cE '#[0-9]+ (accepted|refused|uncertain|shown):' out)" = 100000 ]

# So is every sending, when uncertain edits are sent again.
"$PROGRAM" random --nodes 5 --requests 50000 --loss 10 --echo 10 --outages 5 --resend > out
sendings=$(grep -cE '#[0-9]+ (design|branch[0-9]):' out)
[ "$sendings" -gt 50000 ]
[ "$(grep -cE '#[0-9]+ (accepted|refused|uncertain|shown):' out)" = "$sendings" ]

# A large cluster answers too.
"$PROGRAM" random --nodes 101 --requests 100 > out
[ "$(grep -cE '#[0-9]+ (accepted|refused|uncertain|shown):' out)" = 100 ]
