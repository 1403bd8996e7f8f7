0:00:00  fachada goes to ipê: its files are already there
0:00:00  jardim goes to jatobá: its files are already there
0:00:00  saguão goes to peroba: copying 9.2 GB (1m14s) is no slower than waiting for ipê (25m)
0:00:00  galeria waits for jatobá: it should start there in 6m, while copying 13.5 GB to cedro would take 18m
0:06:00  jardim is done: jatobá finished it at 0:06:00
0:06:00  galeria goes to jatobá: its files are already there
0:10:00  (ipê is switched off)
0:10:18  ipê has gone silent
0:10:18  fachada is taken off ipê: the machine may be gone
0:10:18  fachada goes to cedro: its waiting limit has passed, so it accepts copying 9.2 GB (12m16s)
0:13:15  saguão is done: peroba finished it at 0:13:15
0:15:00  estudo waits: peroba would have to clear the last copy within reach of a file that another view needs
0:19:08  estudo goes to peroba: copying 4.5 GB (6m) is no slower than waiting for jatobá (31m8s)
0:26:00  galeria is done: jatobá finished it at 0:26:00
0:26:00  terraço goes to jatobá: its waiting limit has passed, so it accepts copying 6.2 GB (8m16s)
0:30:00  (ipê is switched on)
0:30:00  ipê is heard from again
0:30:00  fachada is taken off ipê: the machine restarted and lost its work
0:30:32  estudo is done: peroba finished it at 0:30:32
0:42:49  terraço is done: jatobá finished it at 0:42:49
0:48:24  fachada is done: cedro finished it at 0:48:24

View     Machine  Started  Finished   Bytes copied
fachada  cedro    0:23:24   0:48:24  9,200,000,000
saguão   peroba   0:01:15   0:13:15  9,200,000,000
jardim   jatobá   0:00:00   0:06:00              0
galeria  jatobá   0:06:00   0:26:00              0
estudo   peroba   0:25:32   0:30:32  4,500,000,000
terraço  jatobá   0:34:49   0:42:49  6,200,000,000

Finished 6 of 6 views by 0:48:24.
Copied 29,100,000,000 bytes (29.1 GB), and sent 29.61 GB to do so.
The network lost 178 of 8,682 messages.
