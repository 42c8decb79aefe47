# The passing loop, with a planted fault: the control table doesn't keep West-Main and East-Main
# apart. The old rules let two trains meet head on, and the new ones don't.
#
#   West --- P1 --- Main --- P2 --- East
#              \            /
#               `-- Loop --'

track West P1 Main P2 East
track P1 Loop P2
switch P1 normal Main reverse Loop
switch P2 normal Main reverse Loop

signal W  at West facing east
signal E  at East facing west
signal MW at Main facing west
signal ME at Main facing east
signal LW at Loop facing west
signal LE at Loop facing east

route West-Main from W  over P1 Main  P1=normal
route West-Loop from W  over P1 Loop  P1=reverse
route East-Main from E  over P2 Main  P2=normal
route East-Loop from E  over P2 Loop  P2=reverse
route Main-West from MW over P1 West  P1=normal
route Main-East from ME over P2 East  P2=normal
route Loop-West from LW over P1 West  P1=reverse
route Loop-East from LE over P2 East  P2=reverse

conflict West-Main with West-Loop Main-West Loop-West
conflict West-Loop with Main-West Loop-West East-Loop
conflict Main-West with Loop-West
conflict East-Main with East-Loop Main-East Loop-East
conflict East-Loop with Main-East Loop-East
conflict Main-East with Loop-East

train Red  at West facing east
train Blue at East facing west
