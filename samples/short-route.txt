# A planted fault that both sets of rules share: route In ends one section short of the next
# signal, so neither looks to see whether the platform is clear.
#
#   Approach --- Bridge --- Platform

track Approach Bridge Platform

signal Home    at Approach facing east
signal Starter at Platform facing west

route In  from Home    over Bridge
route Out from Starter over Bridge Approach
conflict In with Out

train Red  at Approach facing east
train Blue at Platform facing west
