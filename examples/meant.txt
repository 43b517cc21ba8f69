; A discount no longer makes the price negative.
edited 0x0018
added at_least_zero
removed debug_dump
