# A planted fault that both sets of rules share: the track circuit over P never sees a train. Trains
# leave the yard on sight, with no route to hold the switch, so it can move under one.
#
#   Yard --- P --- Shed
#             \
#              `-- Siding

track Yard P Shed
track P Siding
switch P normal Shed reverse Siding
undetected P

signal H at Shed   facing west
signal S at Siding facing west

route From-Shed   from H over P Yard  P=normal
route From-Siding from S over P Yard  P=reverse
conflict From-Shed with From-Siding

train Shunter at Yard facing east
