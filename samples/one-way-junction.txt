# A double junction whose lines each run one way, and go on past the drawing. It has no fault.
#
#   > Up1 ---- PU ---------------- Up2 >
#                \
#   < Down1 - PD - X ------------- Down2 <      X is the diamond: XU on the branch, XD on the main
#               \   `------------- BranchUp >
#                `---------------- BranchDown <

track Up1 PU Up2
track PU XU BranchUp
track Down1 PD XD Down2
track PD BranchDown
switch PU normal Up2 reverse XU
switch PD normal XD reverse BranchDown
crossing XU XD

signal U1 at Up1        facing east
signal D2 at Down2      facing west
signal BD at BranchDown facing west

route UpMain     from U1 over PU Up2          PU=normal
route UpBranch   from U1 over PU XU BranchUp  PU=reverse
route DownMain   from D2 over XD PD Down1     PD=normal
route DownBranch from BD over PD Down1        PD=reverse

conflict UpMain   with UpBranch
conflict UpBranch with DownMain
conflict DownMain with DownBranch

entry Up     at Up1        facing east
entry Down   at Down2      facing west
entry Branch at BranchDown facing west

exit at Up2      facing east
exit at BranchUp facing east
exit at Down1    facing west
