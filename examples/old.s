; A till. r0 is a price, and r1 is a customer's tier.
entry main

function main
  call .discount
  call .add_tax
  ret

function .discount
  addr r8, .rates
  add r8, r8, r1
  load r9, r8, 0
  sub r0, r0, r9
  ret

function .add_tax
  muli r8, r0, 19
  shri r8, r8, 7
  add r0, r0, r8
  call .at_most
  ret

function .at_most
  set r8, 9999
  blt r0, r8, done
  mov r0, r8
done:
  ret

function debug_dump
  store r0, r1, 0
  ret

function .stub_a
  ret
function .stub_b
  ret

data .rates 0 5 10 20
