; The next build of old.s. The fix keeps a discount from making a price negative, but the tax has
; changed too. Everything has moved, and has other registers.
entry main

data .rates 0 5 10 20
pad 60

function .stub_b
  ret

function .at_most
  set r21, 9999
  bge r0, r21, too_much
done:
  ret
too_much:
  mov r0, r21
  jump done

function .add_tax
  muli r12, r0, 20
  shri r13, r12, 7
  add r0, r0, r13
  call .at_most
  ret

function .discount
  addr r10, .rates
  add r11, r10, r1
  load r10, r11, 0
  sub r0, r0, r10
  call at_least_zero
  ret

function at_least_zero
  bge r0, r31, done
  set r0, 0
done:
  ret

function .stub_a
  ret

function main
  nop
  call .discount
  call .add_tax
  ret
