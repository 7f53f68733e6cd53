# What to do when the primary database stops answering.
page the on-call: not primary_reachable or not disk_under_90
trim the logs: primary_reachable and not disk_under_90
fence the primary: not primary_reachable and not primary_fenced
promote a replica: primary_fenced and (east_caught_up or west_caught_up)
