xsheet 1
frames 48

track hello H*2 E*3 L*2 O*5
lock greeting 25 36

layer park
  hold PARK 48
layer hero
  hold STAND 4
  # Nobody has named this walk.
  hold W1 2
  hold W2 2
  hold W3 2
  hold W1 2
  hold W2 2
  hold W3 2
  hold W1 2
  hold W2 2
  hold W3 2
  hold W1 2
  hold WAVE 24
layer hero_mouth
  hold REST 24
  play hello
  hold REST 12
layer twin_mouth
  hold REST 24
  play hello
  hold REST 12
