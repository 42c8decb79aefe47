# A planted fault that both sets of rules share: route From-Siding sets P normal and not reverse.
# The old module pushes the train through the switch all the same.
#
#   Yard --- P --- Shed
#             \
#              `-- Siding

track Yard P Shed
track P Siding
switch P normal Shed reverse Siding

signal Y at Yard   facing east
signal S at Siding facing west

route To-Siding   from Y over P Siding  P=reverse
route From-Siding from S over P Yard    P=normal
conflict To-Siding with From-Siding

train Shunter at Yard facing east
