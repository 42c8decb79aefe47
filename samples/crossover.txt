# Two lines and a crossover between them, whose routes each set two switches. It has no fault.
#
#   Up1 ---- PU ---------- Up2
#              \
#   Down1 ----- PD ------- Down2

track Up1 PU Up2
track Down1 PD Down2
track PU PD
switch PU normal Up2   reverse PD
switch PD normal Down1 reverse PU

signal U1 at Up1   facing east
signal U2 at Up2   facing west
signal D1 at Down1 facing east
signal D2 at Down2 facing west

route Up-E    from U1 over PU Up2       PU=normal
route Up-W    from U2 over PU Up1       PU=normal
route Down-E  from D1 over PD Down2     PD=normal
route Down-W  from D2 over PD Down1     PD=normal
route Cross-E from U1 over PU PD Down2  PU=reverse PD=reverse
route Cross-W from D2 over PD PU Up1    PD=reverse PU=reverse

conflict Up-E    with Up-W
conflict Down-E  with Down-W
conflict Cross-E with Up-E Up-W Down-E Down-W Cross-W
conflict Cross-W with Up-E Up-W Down-E Down-W

train Red  at Up1   facing east
train Blue at Down1 facing east
