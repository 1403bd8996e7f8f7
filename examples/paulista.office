# A morning at a firm on Avenida Paulista, before two presentations.

file torre.3dm@7      size=6GB
file torre.3dm@8      size=6.2GB
file museu.3dm@3      size=9GB
file concreto.tex@2   size=3GB
file vegetação.tex@5  size=4.5GB

machine ipê       disk=40GB  link=1Gbps    has=torre.3dm@8,concreto.tex@2
machine jatobá    disk=40GB  link=100Mbps  has=museu.3dm@3,vegetação.tex@5
machine peroba    disk=16GB  link=1Gbps    has=torre.3dm@7
machine cedro     disk=20GB  link=100Mbps

view fachada   needs=torre.3dm@8,concreto.tex@2    takes=25m  limit=10m
view saguão    needs=torre.3dm@8,concreto.tex@2    takes=12m  limit=10m
view jardim    needs=museu.3dm@3,vegetação.tex@5   takes=6m   limit=15m
view galeria   needs=museu.3dm@3,vegetação.tex@5   takes=20m  limit=15m
view estudo    needs=torre.3dm@7,vegetação.tex@5   takes=5m   limit=5m   at=15m
view terraço   needs=torre.3dm@8,vegetação.tex@5   takes=8m   limit=2m   at=16m

network loss=2% duplicates=1% delay=1ms..10ms
off ipê at=10m for=20m
