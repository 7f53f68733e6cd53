time,primary_reachable,disk_under_90,primary_fenced,east_caught_up,west_caught_up
09:14,false,,false,,
09:20,false,,true,false,unknown
09:23,false,,true,false,true
