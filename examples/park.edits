# Get to the greeting sooner, and pause after it.
cut 18 19
insert 6 after 40
  show hero BOW1*2 BOW2*4
