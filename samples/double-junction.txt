# A branch leaves a double-track main line, and crosses it on a diamond. It has no fault.
#
#   Up1 ---- PU ---------------- Up2
#              \
#   Down1 - PD - X ------------- Down2      X is the diamond: XU on the branch, XD on the main line
#             \   `------------- BranchUp
#              `---------------- BranchDown

track Up1 PU Up2
track PU XU BranchUp
track Down1 PD XD Down2
track PD BranchDown
switch PU normal Up2 reverse XU
switch PD normal XD reverse BranchDown
crossing XU XD

signal U1 at Up1        facing east
signal U2 at Up2        facing west
signal BU at BranchUp   facing west
signal D1 at Down1      facing east
signal D2 at Down2      facing west
signal BD at BranchDown facing west

route UpMain-E     from U1 over PU Up2          PU=normal
route UpMain-W     from U2 over PU Up1          PU=normal
route UpBranch-E   from U1 over PU XU BranchUp  PU=reverse
route UpBranch-W   from BU over XU PU Up1       PU=reverse
route DownMain-E   from D1 over PD XD Down2     PD=normal
route DownMain-W   from D2 over XD PD Down1     PD=normal
route DownBranch-E from D1 over PD BranchDown   PD=reverse
route DownBranch-W from BD over PD Down1        PD=reverse

conflict UpMain-E     with UpMain-W UpBranch-E UpBranch-W
conflict UpMain-W     with UpBranch-E UpBranch-W
conflict UpBranch-E   with UpBranch-W DownMain-E DownMain-W
conflict UpBranch-W   with DownMain-E DownMain-W
conflict DownMain-E   with DownMain-W DownBranch-E DownBranch-W
conflict DownMain-W   with DownBranch-E DownBranch-W
conflict DownBranch-E with DownBranch-W

train Red   at Up1      facing east
train Green at BranchUp facing west
train Blue  at Down2    facing west
