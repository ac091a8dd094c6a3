# What if the new home dies during the pause? Each line is WHEN: ACTION.
0ms after pause: crash new for 2s

# The coordinator's orders are lost for a while, and meanwhile we back out.
at 900ms: cut coordinator -> old for 500ms
at 1s: cancel
