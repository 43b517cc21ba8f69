edited function 0x0018 -> 0x0098, paired by resemblance
  edited block 0x0018 -> 0x0098
      0x00a8  load r10, r11, 0
      0x00b0  sub r0, r0, r10
    + 0x00b8  call 0x00c8 <at_least_zero>
      0x00c0  ret
edited function 0x0040 -> 0x0070, paired by its shape and where it's used
  edited block 0x0040 -> 0x0070
    - 0x0040  muli r8, r0, 19
    + 0x0070  muli r12, r0, 20
      0x0078  shri r13, r12, 7
      0x0080  add r0, r0, r13
removed function 0x0088 <debug_dump>
added function 0x00c8 <at_least_zero>
ambiguous function candidates, all identical
  old 0x0098
  old 0x00a0
  new 0x0040
  new 0x00e0

old functions: 7 = 2 unchanged + 2 edited + 1 removed + 2 ambiguous
new functions: 7 = 2 unchanged + 2 edited + 1 added + 2 ambiguous
old data: 1 = 1 unchanged + 0 edited + 0 removed + 0 ambiguous
new data: 1 = 1 unchanged + 0 edited + 0 added + 0 ambiguous
The builds differ.
